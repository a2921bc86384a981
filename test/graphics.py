#!/usr/bin/env python3
"""Resets the browser's graphics, by ending Chromium's GPU process, which wipes every canvas."""
import sys

sys.dont_write_bytecode = True
from lib.chromium import NEW, open_tab

# A canvas can be lost only if a GPU draws it. This one is made in software.
GPU = """--enable-gpu --use-angle=swiftshader --enable-unsafe-swiftshader --ignore-gpu-blocklist
  --enable-gpu-rasterization --disable-gpu-process-crash-limit""".split()

# A canvas is read through a copy, since Chromium takes one that's often read off the GPU.
WATCH = """
window.pixels = id => {
  const pen = new OffscreenCanvas(160, 120).getContext("2d", { willReadFrequently: true })
  pen.drawImage(find(id), 0, 0, 160, 120)
  return pen.getImageData(0, 0, 160, 120).data
}
window.isAsBefore = id => pixels(id).every((value, i) => Math.abs(value - before[id][i]) <= 2)
window.before = { "#scenery": pixels("#scenery"), "#hail": pixels("#hail") }
window.restored = 0
for (const id of ["#scenery", "#hail"]) find(id).oncontextrestored = () => { restored++ }
"""


def reset_graphics(tab):
    tab.ask(WATCH)
    tab.expect("before['#scenery'].some(value => value > 200)")
    tab.send("Browser.crashGpuProcess")
    tab.wait_until("restored == 2")
    tab.wait_frames(2)


def a_storm_waits_until_the_citadel_is_back(tab):
    tab.open(NEW, 900, 600)
    tab.press("n")
    tab.wait_until("clock() >= 120")

    # These are the clock and the words in each frame from the loss until the citadel is back.
    tab.ask("""
      window.blankFrames = []
      find("#scenery").oncontextlost = async () => {
        do {
          blankFrames.push({ clock: clock(), notice: notice() })
          await new Promise(requestAnimationFrame)
        } while (restored < 2)
      }
    """)
    reset_graphics(tab)
    tab.expect("isAsBefore('#scenery')")
    tab.expect("blankFrames[0].clock == blankFrames.at(-1).clock")
    tab.expect("blankFrames.length < 3 || blankFrames.at(-1).notice.includes('The storm is waiting')")
    assert tab.is_storm_moving()
    tab.expect("!notice() && record().looks_used == 1")


def whatever_is_on_the_stage_comes_back_as_it_was(tab):
    # The first screen, whose hail comes and goes.
    tab.open({**NEW, "looks_used": 2}, 900, 600)
    reset_graphics(tab)
    tab.expect("isAsBefore('#scenery')")
    tab.wait_until("pixels('#hail').some(value => value > 200)")

    def expect_it_back():
        tab.expect("pixels('#hail').some(value => value > 200)")
        reset_graphics(tab)
        tab.expect("isAsBefore('#scenery') && isAsBefore('#hail')")

    # The freeze, with its stones and their numbers.
    tab.press("n")
    tab.expect("heading() == 'Which one cheated?'")
    expect_it_back()

    # A paused replay. Less motion has the camera cut to its place, which saves time.
    tab.send("Emulation.setEmulatedMedia", features=[{"name": "prefers-reduced-motion", "value": "reduce"}])
    tab.press("2")
    tab.press("r")
    tab.expect("heading() == 'Caught it' && !!button('Play')")
    expect_it_back()

    # A storm that's waiting for another reason.
    tab.press("n")
    tab.wait_until("clock() >= 100")
    tab.scroll(0, 200)
    tab.expect("notice().includes('Go back to it')")
    expect_it_back()


with open_tab(GPU) as tab:
    whatever_is_on_the_stage_comes_back_as_it_was(tab)
    a_storm_waits_until_the_citadel_is_back(tab)
