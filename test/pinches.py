#!/usr/bin/env python3
"""Storms on a pinched page. A page test's pinch ends as its fingers lift, so these need a script."""
import sys

sys.dont_write_bytecode = True
from lib.chromium import NEW, open_tab


def a_stage_that_cannot_fit_waits_until_the_pinch_is_undone(tab):
    for factor, x, y in [(1.75, 370, 640), (2, 195, 640)]:
        tab.open(NEW, 390, 660)
        tab.pinch(factor, x, y)
        tab.click("Begin the watch")
        tab.wait_frames(60)
        tab.expect("clock() === 0")
        tab.expect("notice().includes('Zoom out')")
        tab.pinch(0.4, x, y)
        assert tab.is_storm_moving()
        tab.expect("isOnScreen(find('#stage')) && !notice() && record().looks_used == 1")


with open_tab() as tab:
    a_stage_that_cannot_fit_waits_until_the_pinch_is_undone(tab)
