#!/usr/bin/env python3
"""No egg within the limits freezes the page, however its ink is piled."""
import contextlib
import math
import random
import sys
import time

sys.dont_write_bytecode = True
from chromium import open_tab
from eggs import egg_text, through

# It's twice what README.md promises, since this gets a development build on a busy machine.
MOST_SECONDS = 10


@contextlib.contextmanager
def quickly(what):
    start = time.monotonic()
    yield
    seconds = time.monotonic() - start
    print(f"{what}: {seconds:.1f} s", flush=True)
    assert seconds <= MOST_SECONDS, f"{what} took {seconds:.0f} seconds"


def check(name, strokes):
    """Returns what the page counts in it."""
    with open_tab() as tab:
        with quickly(f"opening {name}"):
            tab.visit(egg_text((0, 100), strokes))
        assert tab.text(".stage") == "In the egg"
        tab.click("Keep it")
        assert tab.text(".stage") == "As drawn" and tab.saved_strokes() == strokes
        with quickly(f"reloading {name}"):
            tab.visit()
        return tab.text(".census")


left, right = ([(x, -2), (x, 2)] * 2900 for x in (-4, 4))
ring = through([(-4, 0), (-60, 100), (60, 100), (4, 0)])
census = check("two piles on a ring", [[(-3, 0)] + left + ring + right + [(4, 0), (1, 0)]])
assert census == "1 stroke in 1 generation, with 1 loop opened", census


def piles(rng):
    """A full sheet in a row of piles, whose gaps are near those at which lines touch, part or seam."""
    count, gap = rng.choice([2, 2, 3]), rng.choice([5.8, 6.5, 8])
    swing, tremor = rng.choice([0, 1, 2]), rng.choice([0, 0.1, 0.4])
    line = [(21, 20)]
    for pile in range(count):
        x = round(20 + pile * gap, 1)
        if pile:
            line += through([(x - gap, 20), (-40, 120), (80, 120), (x, 20)])
        for i in range(12_000 // count - 100):
            spot = (x, 20 + swing * (-1) ** i)
            line.append(tuple(round(at + rng.uniform(-tremor, tremor), 1) for at in spot))
    line += through([line[-1], rng.choice([line[0], (25, 20)])])
    size = rng.choice([12_000, 12_000, 3000, 24])
    return [[(round(x, 1), y) for x, y in line[at : at + size]] for at in range(0, len(line), size)]


def weave():
    """A long spiral, and a line back beside it that goes in and out of touch, and then parts."""
    out, angle = [], 0
    while len(out) < 6000:
        out.append((50 + 5 * angle, angle))
        angle += 3.9 / out[-1][0]
    back = [
        (radius + 4.6 + 0.6 * abs((i + 4) % 8 - 4) + max(0, 8 - 0.4 * abs(i - 30)), angle)
        for i, (radius, angle) in enumerate(reversed(out))
    ]
    return [[(round(r * math.cos(a), 1), round(r * math.sin(a), 1)) for r, a in out + back]]


check("a weave", weave())

# The squares of these distances are subnormal, which a processor is slow at.
check("specks", [[(1e-160 * n, 1e-160 * stroke) for n in range(24)] for stroke in range(500)])

# slow/more_piles.sh asks for more.
for seed in range(int(sys.argv[1]) if sys.argv[1:] else 3):
    check(f"the piles of seed {seed}", piles(random.Random(seed)))
