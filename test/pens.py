#!/usr/bin/env python3
"""A pen picks only by a tap, as a finger does. A page test has no pen, so this needs a script."""
import sys
import time

sys.dont_write_bytecode = True
from lib.chromium import NEW, open_tab

# Where the cheat of the first storm is at the freeze, in a scene that's 960 wide.
CHEAT_X, CHEAT_Y = 116, 472


def slide_from_the_cheat_and_lift(tab, pixels):
    left, top, right, _ = tab.ask("onScreen(find('#stage'))")
    scale = (right - left) / 960
    x, y = left + CHEAT_X * scale, top + CHEAT_Y * scale

    def send(kind, x, **more):
        tab.send("Input.dispatchMouseEvent", type=kind, pointerType="pen", button="left", x=x, y=y, **more)
        tab.settle()

    send("mousePressed", x, clickCount=1)
    send("mouseMoved", x + pixels)
    tab.expect("heading() == 'Which one cheated?'")
    send("mouseReleased", x + pixels, clickCount=1)


with open_tab() as tab:
    tab.open({**NEW, "looks_used": 2}, 1280, 800)
    tab.press("n")
    time.sleep(1)  # Nothing picks in a storm's first half second.

    slide_from_the_cheat_and_lift(tab, 14)
    tab.expect("heading() == 'Which one cheated?' && !record().outcomes?.length")
    slide_from_the_cheat_and_lift(tab, 5)
    tab.expect("heading() == 'Caught it'")
