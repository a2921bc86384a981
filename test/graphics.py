#!/usr/bin/env python3
"""Resets the browser's graphics, by ending Chromium's GPU process, which wipes every canvas."""
import sys

sys.dont_write_bytecode = True
from lib.chromium import NEW, open_tab

# A canvas can be lost only if a GPU draws it. This one is made in software.
GPU = """--enable-gpu --use-angle=swiftshader --enable-unsafe-swiftshader --ignore-gpu-blocklist
  --enable-gpu-rasterization --disable-gpu-process-crash-limit""".split()

# A canvas is read through a copy, since Chromium takes one that's often read off the GPU.
WATCH = """
window.pixels = id => {
  const pen = new OffscreenCanvas(160, 120).getContext("2d", { willReadFrequently: true })
  pen.drawImage(find(id), 0, 0, 160, 120)
  return pen.getImageData(0, 0, 160, 120).data
}
window.isAsBefore = id => pixels(id).every((value, i) => Math.abs(value - before[id][i]) <= 2)
window.before = { "#scenery": pixels("#scenery"), "#hail": pixels("#hail") }
window.restored = 0
for (const id of ["#scenery", "#hail"]) find(id).oncontextrestored = () => { restored++ }
"""


def reset_graphics(tab):
    tab.ask(WATCH)
    tab.expect("Object.values(before).every(picture => picture.some(value => value > 200))")
    tab.send("Browser.crashGpuProcess")
    tab.wait_until("restored == 2")
    tab.wait_frames(2)


def a_storm_waits_until_the_citadel_is_back(tab):
    tab.open(NEW, 900, 600)
    tab.press("n")
    tab.wait_until("clock() >= 120")

    # These are the clock and the words in each frame from the loss until the citadel is back.
    tab.ask("""
      window.blankFrames = []
      find("#scenery").oncontextlost = async () => {
        do {
          blankFrames.push({ clock: clock(), notice: notice() })
          await new Promise(requestAnimationFrame)
        } while (restored < 2)
        window.lastBlankClock = blankFrames.at(-1).clock
      }
    """)
    reset_graphics(tab)
    tab.expect("isAsBefore('#scenery')")
    tab.expect("blankFrames[0].clock == lastBlankClock")
    tab.expect("blankFrames.length < 3 || blankFrames.at(-1).notice.includes('The storm is waiting')")
    assert tab.is_storm_moving()
    tab.expect("!notice() && record().looks_used == 1")


with open_tab(GPU) as tab:
    a_storm_waits_until_the_citadel_is_back(tab)
