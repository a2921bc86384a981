// Keeping the storm in view: on the screen, a frame at a time, and with nothing over it.
import json
import random
import test_tabs { BrowserTab, css, role, wait }
import ./helpers {
  clock_of, expect_in_window, fresh, heading, open_with, saved_in, wait_for_freeze,
}
import ./record { Outcome, Record }

with test_tabs

// Its first storm has a slow fall, which starts 1.5 seconds in.
const early_cheat = Record { seed: 4 }

const too_large = "The storm is waiting. Zoom out or enlarge the window, so that all of it fits."

fn turn_wheel(tab: BrowserTab, pixels: F64) { tab.scroll_by(css("main"), 0.0, pixels) }

test "the whole stage is in the window when a storm starts, whatever the screen" {
  set_time_limit(120s)
  (across, down) = each((1366, 650), (820, 1180), (390, 660), (320, 480), (844, 340), (700, 500))
  tab = open_with(fresh, width: across, height: down)
  tab.click("Show an example: Falls too slowly")
  wait(100ms)
  expect_in_window(tab, css("#stage"), across, down)
  tab.click("Begin the watch")
  wait(100ms)
  expect_in_window(tab, css("#stage"), across, down)
  expect not tab.overflows_horizontally(css("html"))
}

test "the storm waits while the tab is hidden" {
  tab = open_with(fresh)
  tab.click("Begin the watch")
  wait(1s)
  tab.hide()
  wait(1m)
  tab.show()
  wait(5s)
  expect heading(tab) == "Watch the hail"
}

test "on a busy machine the storm slows down, so that no frame skips more than 0.05 seconds" {
  tab = open_with(fresh)
  tab.click("Begin the watch")
  tab.set_frame_rate(4)
  wait(500ms)
  before = clock_of(tab)
  wait(2s)
  expect (clock_of(tab) - before).is_near(8.0 * 6.0, 1e-6)
}

test "a storm that's scrolled away waits, and goes on from there once the stage is back" {
  set_time_limit(120s)
  (across, down) = each((390, 660), (844, 390), (1280, 600))
  tab = open_with(early_cheat, width: across, height: down)
  tab.click("Begin the watch")
  wait(300ms)
  if each(true, false) { tab.press("space") } else { turn_wheel(tab, 600.0) }
  wait(7s)
  expect tab.bounding_box(css("#stage")).y < -1.0
  expect heading(tab) == "Watch the hail"
  stopped_at = clock_of(tab)
  expect stopped_at < 180.0

  turn_wheel(tab, -2000.0)
  wait(1s)
  expect stopped_at + 100.0 < clock_of(tab) < stopped_at + 140.0
  wait_for_freeze()
  expect heading(tab) == "Which one cheated?"
}

test "a storm that's waiting says so in the window, and offers a way back" {
  offer = "The storm is waiting. Go back to it"
  tab = open_with(early_cheat, width: 390, height: 660)
  tab.click("Begin the watch")
  wait(300ms)
  expect not tab.is_visible(offer)
  turn_wheel(tab, 600.0)
  wait(100ms)
  expect 0.0 < tab.bounding_box(offer).y < 620.0
  tab.click(offer)
  wait(100ms)
  expect not tab.is_visible(offer) and is_storm_moving(tab)

  // After the freeze there's nothing to wait for.
  wait_for_freeze()
  turn_wheel(tab, 600.0)
  wait(100ms)
  expect not is_stage_shown(tab, 660) and not tab.is_visible(offer)
}

test "the words about waiting fit a window that's narrower than one line of them" {
  tab = open_with(early_cheat, width: 240, height: each(400, 120))
  tab.press("n")
  tab.press("end")
  wait(200ms)
  words = tab.bounding_box(css(".waiting > *"))
  expect words.x >= 0.0 and words.x + words.width <= 240.0 and words.y >= 0.0
}

// All of the stage is in the window, to the nearest pixel.
fn is_stage_shown(tab: BrowserTab, down: Int) -> Bool {
  box = tab.bounding_box(css("#stage"))
  (above, below) = (box.y, F64(down) - box.y - box.height)
  above > -1.0 and below > -1.0
}

fn is_storm_moving(tab: BrowserTab) -> Bool {
  before = clock_of(tab)
  wait(100ms)
  clock_of(tab) > before
}

test "a storm moves just while the stage is shown, however the page or the window has moved" {
  set_time_limit(120s)
  var rng = random.new(each(0..4))
  var down = 660, verdicts = Set<Bool>()
  tab = open_with(early_cheat, width: 390, height: down)
  tab.press("n")
  for _ in 0..24 {
    match rng.below(4) {
      0 => tab.press(["space", "down", "up", "home", "end", "tab"][rng.below(6)])
      1 => turn_wheel(tab, F64(rng.below(300) - 200))
      2 => turn_wheel(tab, tab.bounding_box(css("#stage")).y + F64(rng.below(9) - 4))
      else => {
        down = 150 + rng.below(500)
        tab.resize(320 + rng.below(900), down)
      }
    }

    wait(100ms)
    expect is_storm_moving(tab) == is_stage_shown(tab, down)
    _ = verdicts.add(is_stage_shown(tab, down))
  }

  expect verdicts.size == 2
}

test "a storm begins with the stage shown if it fits, in a short window scrolled to either end" {
  set_time_limit(120s)
  tab = open_with(early_cheat)
  for down in [150, 200, 216, 240, 279, 300] {
    for key in ["home", "end"] {
      tab.store(:local, "record", json.encode(early_cheat))
      tab.resize(600, down)
      tab.reload()
      tab.press(key)
      tab.press("n")
      wait(100ms)

      // The least stage is 216 pixels high.
      expect is_stage_shown(tab, down) == (down >= 216) and is_storm_moving(tab) == (down >= 216)
    }
  }
}

test "in a window that's too small for the stage, a storm waits until the window is larger" {
  set_time_limit(120s)
  (across, down) = each((640, 160), (600, 200))
  tab = open_with(early_cheat, width: across, height: down)
  tab.click("Begin the watch")
  wait(10s)
  expect heading(tab) == "Watch the hail" and clock_of(tab) == 0.0
  expect tab.texts(css(".waiting")) == [too_large]

  tab.resize(across, 320)
  wait_for_freeze()
  expect heading(tab) == "Which one cheated?" and saved_in(tab).looks_used == 1
}

test "a storm that comes back frozen doesn't wait, even in a window that's too small for it" {
  tab = open_with(Record { ..fresh, looks_used: 2 }, width: 640, height: 160)
  tab.press("n")
  wait(200ms)
  expect heading(tab) == "Which one cheated?" and not is_stage_shown(tab, 160)
  expect tab.count(css(".waiting > *")) == 0
  tab.press("1")
  expect heading(tab) == "It got away"
}

test "a notice that's still showing is hidden once a storm starts" {
  miss = Outcome { kind: :slow_fall, level: 1, is_caught: false }
  tab = open_with(Record { seed: 1, outcomes: List.filled(12, miss) })
  tab.click("Your reading")
  tab.click("Copy to share")
  expect tab.is_visible("Your reading is on the clipboard.")
  tab.click("Keep watching")
  expect not tab.is_visible("Your reading is on the clipboard.")
}

test "the notice of a failed save doesn't cover the numbers in the next storm" {
  tab = open_with(fresh, width: 568, height: 320)
  tab.set_storage_full(true)
  tab.press("n")
  wait_for_freeze()
  tab.click("Stone 5")
  expect tab.is_visible(role(:alert))
  tab.press("n")
  wait_for_freeze()
  expect not tab.is_visible(role(:alert))
  tab.click("Stone 5")
  expect tab.is_visible(role(:alert))
}

test "nothing new appears during a storm, whatever the player or the storage does" {
  set_time_limit(120s)
  tab = open_with(fresh)
  tab.set_storage_full(each(false, true))
  tab.press("n")
  shown = tab.screen()
  always(
    () => tab.screen().replace("sound on", "sound off") == shown,
    () => {
      for key in ["m", "n", "r", "z", "1", "escape", "tab"] { tab.press(key) }
      tab.hover(css("header button"))
      wait(2s)
      tab.click(css("header button"))
      wait(1s)
    },
  )
}
