import test_tabs { BrowserTab, css, wait }
import ./helpers { clock_of, heading, open_with, wait_for_freeze }
import ./record { Record }

with test_tabs

// Its first storm has a slow fall, which starts 1.5 seconds in.
const fresh = Record { seed: 4 }

fn turn_wheel(tab: BrowserTab, pixels: F64) { tab.scroll_by(css("main"), 0.0, pixels) }

test "a storm that's scrolled away waits, and goes on from there once the stage is back" {
  set_time_limit(120s)
  (across, down) = each((390, 660), (844, 390), (1280, 600))
  tab = open_with(fresh, width: across, height: down)
  tab.click("Begin the watch")
  wait(300ms)
  if each(true, false) { tab.press("space") } else { turn_wheel(tab, 600.0) }
  wait(7s)
  expect tab.bounding_box(css("#stage")).y < -1.0
  expect heading(tab) == "Watch the hail"
  stopped_at = clock_of(tab)
  expect stopped_at < 180.0

  turn_wheel(tab, -2000.0)
  wait(1s)
  expect stopped_at + 100.0 < clock_of(tab) < stopped_at + 140.0
  wait_for_freeze()
  expect heading(tab) == "Which one cheated?"
}
