"""Writes eggs, in the format that README.md gives."""
import base64
import math
import struct
import zlib


def number(value):
    return bytes([value]) if value < 128 else bytes([value % 128 + 128]) + number(value // 128)


def notch(coordinate):
    tenths = round(coordinate * 10)
    return tenths if tenths >= 0 else tenths - 1


def moves(points):
    contents, last = b"", (0, 0)
    for point in points:
        for to, since in zip(point, last):
            if round(to, 1) != to or round(since, 1) != since:
                contents += b"\0" + number(int.from_bytes(struct.pack("<d", to), "little"))
                continue
            move = notch(to) - notch(since)
            contents += number(2 * move + 1 if move >= 0 else -2 * move)
        last = point
    return contents


def egg_text(egg, strokes):
    contents = b"\0\0" + moves([egg]) + number(len(strokes))
    contents += b"".join(b"\0" + number(len(points)) + moves(points) for points in strokes)
    text = "egg1." + base64.urlsafe_b64encode(contents).decode().rstrip("=")
    return f"{text}.{zlib.crc32(text.encode()):08x}"


def through(corners):
    """A line with points at most 4 apart."""
    points = [corners[0]]
    for start, end in zip(corners, corners[1:]):
        steps = math.ceil(math.dist(start, end) / 4)
        for i in range(1, steps + 1):
            points.append(tuple(round(a + (b - a) * i / steps, 1) for a, b in zip(start, end)))
    return points
