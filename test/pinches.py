#!/usr/bin/env python3
"""Storms on a pinched page. A page test's pinch ends as its fingers lift, so these need a script."""
import random
import sys

sys.dont_write_bytecode = True
from lib.chromium import NEW, open_tab


WINDOWS = [(390, 660), (320, 480), (844, 340), (640, 160), (900, 600)]


def stage_fits(tab):
    left, top, right, bottom = tab.ask("onScreen(find('#stage'))")
    width, height = tab.ask("[visualViewport.width, visualViewport.height].map(it => it * visualViewport.scale)")
    return right - left <= width and bottom - top <= height


def pinch_anywhere(tab, dice, width, height):
    goal = dice.choice([1, dice.uniform(1, 1.3), dice.uniform(1, 1.3), dice.uniform(1.3, 4)])
    tab.pinch(goal / tab.ask("visualViewport.scale"), dice.randrange(width - 20), dice.randrange(height - 20))


def a_stage_that_cannot_fit_waits_until_the_pinch_is_undone(tab):
    for factor, x, y in [(1.75, 370, 640), (2, 195, 640)]:
        tab.open(NEW, 390, 660)
        tab.pinch(factor, x, y)
        tab.click("Begin the watch")
        tab.wait_frames(60)
        tab.expect("clock() === 0")
        tab.expect("notice().includes('Zoom out')")
        tab.pinch(0.4, x, y)
        assert tab.is_storm_moving()
        tab.expect("isOnScreen(find('#stage')) && !notice() && record().looks_used == 1")


def a_pinched_stage_that_can_fit_is_brought_onto_the_screen(tab):
    for factor in [1.15, 1.2]:
        tab.open(NEW, 1280, 800)
        tab.pinch(factor, 1100, 700)
        tab.press("n")
        tab.expect("isOnScreen(find('#stage'))")
        assert tab.is_storm_moving()

        tab.scroll(100, 100)
        assert not tab.is_storm_moving()
        tab.expect("notice().includes('Go back to it')")
        tab.click("Go back to it")
        tab.expect("isOnScreen(find('#stage')) && record().looks_used == 1")
        assert tab.is_storm_moving()


def a_storm_moves_just_while_all_of_the_stage_is_on_the_screen_and_else_says_why(tab):
    dice, notices = random.Random(1), set()
    for width, height in WINDOWS:
        tab.open(NEW, width, height)
        tab.press("n")
        for _ in range(6):
            if dice.random() < 0.6:
                pinch_anywhere(tab, dice, width, height)
            else:
                tab.scroll(dice.randint(-60, 60), dice.randint(-120, 120))

            # On a slow machine each frame takes more of the storm.
            if tab.ask("!(clock() < 600)"):
                break
            is_whole, notice = tab.ask("[isOnScreen(find('#stage')), notice()]")
            assert tab.is_storm_moving() == is_whole, (width, height, is_whole)
            assert ("Go back to it" in notice) == (not is_whole and stage_fits(tab)), notice
            assert ("Zoom out" in notice) == (not is_whole and not stage_fits(tab)), notice
            notices.add(notice)
        tab.expect("record().looks_used == 1")
    assert len(notices) == 3, notices


def starting_or_going_back_shows_all_of_the_stage_however_tightly_it_fits(tab):
    dice = random.Random(2)
    for width, height in [(390, 660), (844, 340), (700, 560), (900, 600)] * 2:
        tab.open(NEW, width, height)
        most = tab.ask("Math.min(visualViewport.width / find('#stage').offsetWidth, visualViewport.height / find('#stage').offsetHeight)")
        tab.pinch(most - dice.uniform(0.005, 0.05), dice.randrange(width - 20), dice.randrange(height - 20))
        tab.scroll(0, dice.choice([-900, 900]))
        assert stage_fits(tab)
        tab.press("n")
        tab.expect("isOnScreen(find('#stage')) && !notice()")
        for way in [-1, 1]:
            tab.scroll(200 * way, 200 * way)
            if not tab.ask("isOnScreen(find('#stage'))"):
                tab.click("Go back to it")
            tab.expect("isOnScreen(find('#stage')) && !notice()")


with open_tab() as tab:
    starting_or_going_back_shows_all_of_the_stage_however_tightly_it_fits(tab)
    a_storm_moves_just_while_all_of_the_stage_is_on_the_screen_and_else_says_why(tab)
    a_stage_that_cannot_fit_waits_until_the_pinch_is_undone(tab)
    a_pinched_stage_that_can_fit_is_brought_onto_the_screen(tab)
