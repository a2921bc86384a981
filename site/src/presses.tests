import test_tabs { BrowserTab, css, wait }
import ./helpers {
  after_answers, cheat_in_window, clock_of, finger_down_at, finger_move_to, heading, open_with,
  saved_in, wait_for_freeze,
}
import ./record { Record }
import ./vector { Vector }

with test_tabs

// Its first storm is a wrong angle, whose cheat wears 2 and begins at 1.9 seconds.
const fresh = Record { seed: 11 }

const freeze = 780.0

// Its next storm is a wrong angle at level 3, whose cheat wears 9.
fn one_catch() -> Record { after_answers(["", "C", "", ""]) }

fn swipe(tab: BrowserTab, from: Vector, down: F64) {
  finger_down_at(tab, from)
  finger_move_to(tab, from + Vector { y: down })
  tab.finger_up()
  wait(100ms)
}

fn stage_top(tab: BrowserTab) -> F64 { tab.bounding_box(css("#stage")).y }

test "a swipe on a waiting storm brings the stage back, and is no answer" {
  set_time_limit(120s)
  tab = open_with(one_catch(), width: 390, height: 660, has_touch: true)
  tab.tap("Next storm")
  wait(2600ms)
  swipe(tab, Vector { x: 200.0, y: 500.0 }, -140.0)
  stopped_at = clock_of(tab)
  wait(1s)
  expect stage_top(tab) < -1.0 and clock_of(tab) == stopped_at

  swipe(tab, Vector { x: 300.0, y: 110.0 }, 140.0)
  expect saved_in(tab) == Record { ..one_catch(), looks_used: 1 }
  expect stage_top(tab) >= 0.0 and stopped_at < clock_of(tab) < stopped_at + 30.0
}

test "a swipe from a frozen stone scrolls to the buttons, and is no answer" {
  set_time_limit(120s)
  tab = open_with(fresh, width: 320, height: 480, has_touch: true)
  tab.tap("Begin the watch")
  wait_for_freeze()
  expect tab.bounding_box("Watch once more").y > 480.0
  swipe(tab, Vector { x: 260.0, y: 160.0 }, -120.0)
  expect saved_in(tab) == Record { ..fresh, looks_used: 1 }
  button = tab.bounding_box("Watch once more")
  expect button.y + button.height <= 480.0
  tab.tap("Watch once more")
  expect heading(tab) == "Watch the hail" and saved_in(tab) == Record { ..fresh, looks_used: 2 }
}

test "a touch on a stone that's interrupted, or joined by a second finger, is no answer" {
  set_time_limit(120s)
  tab = open_with(fresh, width: 320, height: 480, has_touch: true)
  tab.tap("Begin the watch")
  wait_for_freeze()
  finger_down_at(tab, cheat_in_window(tab, freeze))
  tab.cancel_touch()
  expect heading(tab) == "Which one cheated?"

  finger_down_at(tab, cheat_in_window(tab, freeze))
  finger_down_at(tab, Vector { x: 160.0, y: 400.0 }, finger: 2)
  tab.finger_up(finger: 2)
  tab.finger_up()
  expect heading(tab) == "Which one cheated?" and saved_in(tab).outcomes.is_empty()
}

test "a tap is judged by where and when the finger came down, once it has lifted" {
  set_time_limit(120s)
  (down_at, verdict, tally) = each(
    (2200ms, "Caught it", "Level 3 · caught 1 of 1"),
    (1700ms, "Too soon", "Level 1 · caught 0 of 1"),
  )
  tab = open_with(fresh, width: 390, height: 660, has_touch: true)
  tab.tap("Begin the watch")
  wait(down_at)
  spot = cheat_in_window(tab, clock_of(tab))
  finger_down_at(tab, spot)
  finger_move_to(tab, spot + Vector { x: 5.0 })
  wait(300ms)
  expect heading(tab) == "Watch the hail" and clock_of(tab) > 228.0
  tab.finger_up()
  expect heading(tab) == verdict and tab.is_visible(tally)
}
