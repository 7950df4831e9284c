#!/usr/bin/env python3
"""No egg within the limits freezes the page, however its ink is piled."""
import contextlib
import sys
import time

sys.dont_write_bytecode = True
from chromium import open_tab
from eggs import egg_text, through

# It's twice what README.md promises, since this gets a development build on a busy machine.
MOST_SECONDS = 10


@contextlib.contextmanager
def quickly(what):
    start = time.monotonic()
    yield
    seconds = time.monotonic() - start
    print(f"{what}: {seconds:.1f} s", flush=True)
    assert seconds <= MOST_SECONDS, f"{what} took {seconds:.0f} seconds"


def check(name, strokes):
    """Returns what the page counts in it."""
    with open_tab() as tab:
        with quickly(f"opening {name}"):
            tab.visit(egg_text((0, 100), strokes))
        assert tab.text(".stage") == "In the egg"
        tab.click("Keep it")
        assert tab.text(".stage") == "As drawn" and tab.saved_strokes() == strokes
        with quickly(f"reloading {name}"):
            tab.visit()
        return tab.text(".census")


left, right = ([(x, -2), (x, 2)] * 2900 for x in (-4, 4))
ring = through([(-4, 0), (-60, 100), (60, 100), (4, 0)])
census = check("two piles on a ring", [[(-3, 0)] + left + ring + right + [(4, 0), (1, 0)]])
assert census == "1 stroke in 1 generation, with 1 loop opened", census
