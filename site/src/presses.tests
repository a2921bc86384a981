import json
import random
import test_tabs { BrowserTab, css, wait }
import ./dice { roll }
import ./helpers {
  after_answers, clock_of, culprit_number, expect_in_window, fresh, heading, next_round, open_with,
  saved_in, wait_for_freeze,
}
import ./pointers {
  Pointer, Spot, beside, cheat_at, let_go, middle_of, point_mouse, press_at, put_down, slide_to,
}
import ./record { Record }
import ./vector { Vector }

with test_tabs

const freeze = 780.0

// Its next storm is a wrong angle at level 3, whose cheat wears 9.
fn one_catch() -> Record { after_answers(["", "C", "", ""]) }

fn swipe(tab: BrowserTab, from: Spot, down: F64) {
  put_down(tab, from, :finger)
  slide_to(tab, beside(tab, from, Vector { y: down }))
  let_go(tab, :finger)
  wait(100ms)
}

fn stage_top(tab: BrowserTab) -> F64 { tab.bounding_box(css("#stage")).y }

test "on a phone, a finger catches the stone under it, and the replay is in the window" {
  tab = open_with(fresh, width: 320, height: 480)
  tab.click("Begin the watch")
  wait_for_freeze()
  expect_in_window(tab, css(".lineup"), 320, 480)
  press_at(tab, cheat_at(tab, freeze), pointer: :finger)
  wait(100ms)
  expect heading(tab) == "Caught it"
  expect_in_window(tab, css("#stage"), 320, 480)
}

test "a swipe on a waiting storm brings the stage back, and is no answer" {
  set_time_limit(120s)
  tab = open_with(one_catch(), width: 390, height: 660, has_touch: true)
  tab.tap("Next storm")
  wait(2600ms)
  swipe(tab, :in_window(Vector { x: 200.0, y: 500.0 }), -140.0)
  stopped_at = clock_of(tab)
  wait(1s)
  expect stage_top(tab) < -1.0 and clock_of(tab) == stopped_at

  swipe(tab, :in_window(Vector { x: 300.0, y: 110.0 }), 140.0)
  expect saved_in(tab) == Record { ..one_catch(), looks_used: 1 }
  expect stage_top(tab) >= 0.0 and stopped_at < clock_of(tab) < stopped_at + 30.0
}

test "a swipe from a frozen stone scrolls to the buttons, and is no answer" {
  set_time_limit(120s)
  tab = open_with(fresh, width: 320, height: 480, has_touch: true)
  tab.tap("Begin the watch")
  wait_for_freeze()
  expect tab.bounding_box("Watch once more").y > 480.0
  swipe(tab, :in_window(Vector { x: 260.0, y: 160.0 }), -120.0)
  expect saved_in(tab) == Record { ..fresh, looks_used: 1 }
  button = tab.bounding_box("Watch once more")
  expect button.y + button.height <= 480.0
  tab.tap("Watch once more")
  expect heading(tab) == "Watch the hail" and saved_in(tab) == Record { ..fresh, looks_used: 2 }
}

test "a touch on a stone that's interrupted, or joined by a second finger, is no answer" {
  set_time_limit(120s)
  tab = open_with(fresh, width: 320, height: 480, has_touch: true)
  tab.tap("Begin the watch")
  wait_for_freeze()
  put_down(tab, cheat_at(tab, freeze), :finger)
  tab.cancel_touch()
  expect heading(tab) == "Which one cheated?"

  put_down(tab, cheat_at(tab, freeze), :finger)
  put_down(tab, :in_window(Vector { x: 160.0, y: 400.0 }), :second_finger)
  let_go(tab, :second_finger)
  let_go(tab, :finger)
  expect heading(tab) == "Which one cheated?" and saved_in(tab).outcomes.is_empty()
}

test "a tap is judged by where and when the finger came down, once it has lifted" {
  set_time_limit(120s)
  (down_at, verdict, tally) = each(
    (2200ms, "Caught it", "Level 3 · caught 1 of 1"),
    (1700ms, "Too soon", "Level 1 · caught 0 of 1"),
  )
  tab = open_with(fresh, width: 390, height: 660, has_touch: true)
  tab.tap("Begin the watch")
  wait(down_at)
  spot = cheat_at(tab, clock_of(tab))
  put_down(tab, spot, :finger)
  slide_to(tab, beside(tab, spot, Vector { x: 5.0 }))
  wait(300ms)
  expect heading(tab) == "Watch the hail" and clock_of(tab) > 228.0
  let_go(tab, :finger)
  expect heading(tab) == verdict and tab.is_visible(tally)
}

test "a finger that came down before the storm or its numbers were there picks nothing" {
  set_time_limit(120s)
  tab = open_with(fresh, width: 390, height: 660, has_touch: true)
  tab.press("n")
  wait(6400ms)
  put_down(tab, middle_of(tab, css("progress")), :finger)
  wait(300ms)
  let_go(tab, :finger)
  expect heading(tab) == "Which one cheated?"

  put_down(tab, cheat_at(tab, freeze), :finger)
  tab.press("r")
  wait(1s)
  let_go(tab, :finger)
  expect heading(tab) == "Watch the hail" and saved_in(tab).outcomes.is_empty()
}

test "a finger that lands while the page is still scrolling only stops it" {
  tab = open_with(Record { ..fresh, looks_used: 2 }, width: 390, height: 660, has_touch: true)
  tab.press("n")
  wait(1s)
  tab.scroll_by(css("main"), 0.0, 20.0)
  for (pause, verdict) in [(50ms, "Which one cheated?"), (200ms, "Caught it")] {
    wait(pause)
    press_at(tab, cheat_at(tab, freeze), pointer: :finger)
    expect heading(tab) == verdict
  }
}

test "a double click or tap on the button doesn't answer a storm that comes back frozen" {
  set_time_limit(120s)
  (across, down, point, pointer) = each(
    (700, 560, Vector { x: 185.0, y: 280.0 }, Pointer.mouse),
    (568, 320, Vector { x: 196.0, y: 160.0 }, Pointer.finger),
    (568, 320, Vector { x: 372.0, y: 160.0 }, Pointer.finger),
  )
  saved = Record { ..one_catch(), looks_used: 2 }
  tab = open_with(saved, width: across, height: down, has_touch: pointer == :finger)
  press_at(tab, :in_window(point), pointer: pointer)
  wait(if pointer == :finger { 200ms } else { 100ms })
  press_at(tab, :in_window(point), pointer: pointer)
  expect heading(tab) == "Which one cheated?" and saved_in(tab) == saved

  wait(1s)
  tab.click("Stone 9")
  expect heading(tab) == "Caught it" and tab.is_visible("It took a second look.")
  expect tab.is_visible("Level 4 · caught 2 of 2")
}

type Phase = falling | waiting | frozen

// Puts the first storm back on the stage, with its cheat in the window and no pick too soon.
fn set_stage(tab: BrowserTab, phase: Phase) {
  looks_used = if phase == :frozen { 2 } else { 1 }
  tab.store(:local, "record", json.encode(Record { ..fresh, looks_used }))
  tab.reload()
  tab.press("n")
  wait(if phase == :frozen { 600ms } else { 1500ms })
  if phase == :waiting {
    tab.scroll_by(css("main"), 0.0, stage_top(tab) + 10.0)
    wait(200ms)
  }
}

type Mishap = no_mishap | strays | strays_and_returns | interrupted | joined | comes_second

test "a touch answers just if it's a tap, on a stone or a number, whatever the storm is doing" {
  set_time_limit(120s)
  (phase, is_on_number) = each(
    (Phase.falling, false),
    (Phase.waiting, false),
    (Phase.frozen, false),
    (Phase.frozen, true),
  )
  var rng = random.new(Int(phase) + Int(is_on_number))
  tab = open_with(fresh, width: 390, height: 660, has_touch: true)
  set_stage(tab, phase)
  for mishap in Mishap.all.reversed() {
    spot = if is_on_number {
      middle_of(tab, "Stone 2")
    } else {
      cheat_at(tab, if phase == :frozen { freeze } else { clock_of(tab) })
    }

    // The other finger may be on the stage or the card. A browser's own taps can stray by 15.
    other = Spot.in_window(Vector { x: 200.0, y: if rng.below(2) == 0 { 200.0 } else { 480.0 } })
    is_stray = mishap is :strays | :strays_and_returns
    distance = if is_stray { roll(edit rng, 11.0, 15.0) } else { roll(edit rng, 0.0, 9.0) }
    if mishap == :comes_second { put_down(tab, other, :second_finger) }
    put_down(tab, spot, :finger)
    slide_to(tab, beside(tab, spot, Vector { x: distance }.rotated(roll(edit rng, 0.0, 6.3))))
    if mishap == :strays_and_returns { slide_to(tab, spot) }
    if mishap == :joined { put_down(tab, other, :second_finger) }
    if mishap is :joined | :comes_second { let_go(tab, :second_finger) }
    wait(Duration.from_ms(rng.below(200)))
    expect saved_in(tab).outcomes.is_empty()
    if mishap == :interrupted { tab.cancel_touch() } else { let_go(tab, :finger) }
    expect saved_in(tab).outcomes.map(it => it.is_caught)
      == if mishap == :no_mishap { List.filled(1, true) } else { [] }
  }
}

test "a swipe from anywhere on the stage moves the page, unless the hail is falling" {
  set_time_limit(120s)
  phase = each(Phase.all)
  var rng = random.new(Int(phase))
  tab = open_with(fresh, width: 390, height: 660, has_touch: true)
  set_stage(tab, phase)
  for _ in 0..4 {
    before = stage_top(tab)
    from = Vector { x: roll(edit rng, 20.0, 940.0), y: roll(edit rng, 400.0, 700.0) }
    swipe(tab, :in_scene(from), -roll(edit rng, 25.0, 40.0))
    expect (stage_top(tab) < before) == (phase != :falling) and saved_in(tab).outcomes.is_empty()
  }
}

type Arrival = by_key | by_button | from_reading | going_back

// Brings a storm into view, and returns the number that its cheat wears.
fn arrive(tab: BrowserTab, arrival: Arrival) -> Int {
  if arrival == :going_back {
    set_stage(tab, :waiting)
    tab.click("The storm is waiting. Go back to it")
    return 2
  }

  saved = Record { ..after_answers(["CCC", "CCC", "CCC", "CCC"]), looks_used: 2 }
  tab.store(:local, "record", json.encode(saved))
  tab.reload()
  if arrival == :from_reading { tab.click("Your reading") }
  match arrival {
    :by_button => tab.click("Next storm")
    :from_reading => tab.click("Keep watching")
    else => tab.press("n")
  }

  culprit_number(next_round(saved))
}

test "a press picks just if it comes down half a second after the storm, however that arrived" {
  set_time_limit(120s)
  (arrival, pointer) = (each(Arrival.all), each(Pointer.mouse, Pointer.finger))
  var rng = random.new(2 * Int(arrival) + Int(pointer))
  tab = open_with(fresh, width: 390, height: 660, has_touch: pointer == :finger)
  number = arrive(tab, arrival)
  answers = saved_in(tab).outcomes.size

  // The last of the early presses is held until the half second is over.
  for (pause, hold) in [(150ms, 0ms), (200ms, 0ms), (100ms, 100ms), (0ms, 0ms)] {
    expect saved_in(tab).outcomes.size == answers
    wait(pause)
    spot = if arrival == :going_back {
      cheat_at(tab, clock_of(tab))
    } else if rng.below(2) == 0 {
      cheat_at(tab, freeze)
    } else {
      middle_of(tab, "Stone {number}")
    }

    put_down(tab, spot, pointer)
    wait(hold)
    let_go(tab, pointer)
  }

  expect heading(tab) == "Caught it"
}

test "a key picks at once, whether it's the number's own or Enter on its button" {
  tab = open_with(Record { ..fresh, looks_used: 2 })
  tab.press("n")
  if each(true, false) { tab.press("2") } else { tab.press_in("Stone 2", "enter") }
  expect heading(tab) == "Caught it"
}

test "a right click on the cheat picks nothing, though a left one there does" {
  tab = open_with(Record { ..fresh, looks_used: 2 })
  tab.press("n")
  wait(1s)
  point_mouse(tab, cheat_at(tab, freeze))
  tab.right_click(css("#hail"))
  expect heading(tab) == "Which one cheated?" and saved_in(tab).outcomes.is_empty()
  press_at(tab, cheat_at(tab, freeze))
  expect heading(tab) == "Caught it"
}
