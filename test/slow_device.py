#!/usr/bin/env python3
"""A line that's drawn on a slow device follows the hand.

A page test can't show this, since it waits for the page after each move of the pointer.
"""
import json
import math
import random
import sys
import time

sys.dont_write_bytecode = True
from chromium import open_tab

DESK, PHONE = (1280, 800, 2, False), (390, 844, 3, True)


def draw(tab, trail, is_finger, seconds):
    """Returns the stroke that's saved. The trail is in the sheet's units."""
    box = tab.run("document.querySelector('#sheet').getBoundingClientRect().toJSON()")
    scale = min(box["width"], box["height"]) / 1000

    def send(kind, point):
        x = box["x"] + box["width"] / 2 + point[0] * scale
        y = box["y"] + box["height"] / 2 + point[1] * scale
        if is_finger:
            name = ["touchStart", "touchMove", "touchEnd"][kind]
            tab.send("Input.dispatchTouchEvent", type=name, touchPoints=[{"x": x, "y": y}][: 2 - kind])
        else:
            name = ["mousePressed", "mouseMoved", "mouseReleased"][kind]
            tab.send("Input.dispatchMouseEvent", type=name, x=x, y=y, button="left", clickCount=1)

    tab.run("window.lifted = new Promise(done => addEventListener('pointerup', done)); 0")
    send(0, trail[0])
    for point in trail[1:]:
        time.sleep(seconds / (len(trail) - 1))
        send(1, point)
    send(2, trail[-1])
    tab.run("lifted.then(() => 0)")
    tab.settle()
    return tab.saved_strokes()[-1]


def draw_slowed(device, drawing, trail, slowing=4):
    """With no drawing, it's on the first fern."""
    with open_tab() as tab:
        tab.resize(*device)
        tab.visit()
        if drawing:
            tab.run(f"localStorage.setItem('drawing', {json.dumps(json.dumps(drawing))})")
            tab.visit()
        tab.call("Emulation.setCPUThrottlingRate", rate=slowing)
        return draw(tab, trail, is_finger=device[3], seconds=0.8)


def nearly_full_sheet():
    rows = [[{"x": 4 * n - 400, "y": 14 * row - 400} for n in range(200)] for row in range(57)]
    return {"strokes": [{"points": points} for points in rows], "egg": {"x": -400, "y": 400}}


def scribble(rng):
    trail, heading = [(0, 0)], 0
    for _ in range(60):
        heading += rng.uniform(-1.5, 1.5)
        trail.append((trail[-1][0] + 6 * math.cos(heading), trail[-1][1] + 6 * math.sin(heading)))
    return trail


# Whatever the hand does, neither the device's speed nor the plant's size changes any point.
for seed, device in enumerate([DESK, PHONE]):
    trail = scribble(random.Random(seed))
    at_ease = draw_slowed(device, {"strokes": []}, trail, slowing=1)
    assert draw_slowed(device, nearly_full_sheet(), trail, slowing=6) == at_ease, f"scribble {seed} differs"

circle = [(150 * math.cos(i * math.tau / 100), 150 * math.sin(i * math.tau / 100)) for i in range(101)]
for device, drawing in [(DESK, None), (DESK, nearly_full_sheet()), (PHONE, None)]:
    stroke = draw_slowed(device, drawing, circle)
    error = max(abs(math.hypot(*point) - 150) for point in stroke)
    assert error <= 3 and len(stroke) > 230, f"at {device}, {len(stroke)} points are up to {error:.0f} off"
