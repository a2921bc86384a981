import random
import test_tabs { BrowserTab, TestColor, css, wait }
import ./helpers {
  all_missed_at, finished_replay, fresh, innocent_number, next_round, on_canvas, open_with, project,
  saved_in, stage_width, wait_for_freeze,
}
import ./level { Level }
import ./physics
import ./pointers { beside, press_at }
import ./record { Record }
import ./vector { Vector }
import ./violation { Kind }
import ./words

with test_tabs

const slider = "Moment in the replay"

fn after_a_miss() -> BrowserTab {
  tab = open_with(fresh)
  tab.click("Begin the watch")
  wait_for_freeze()
  tab.click("Stone {innocent_number(next_round(fresh))}")
  tab
}

fn color_seen(tab: BrowserTab, shot: Camera, point: Vector) -> TestColor {
  pixel = on_canvas(tab, project(shot, point))
  tab.color_at(css("#hail"), pixel.x, pixel.y)
}

fn is_coral(color: TestColor) -> Bool { color.r > 220 and color.g < 170 and color.b < 160 }

fn is_gold(color: TestColor) -> Bool { color.r > 200 and color.g > 180 and color.b < 170 }

// A hollow mark has a dark middle, and a rim that's green.
fn has_hollow_mark(tab: BrowserTab, shot: Camera, point: Vector) -> Bool {
  pixel = on_canvas(tab, project(shot, point))
  (middle, rim) = (color_seen(tab, shot, point), tab.color_at(css("#hail"), pixel.x + 4.5, pixel.y))
  middle.a == 255 and middle.g < 60 and rim.g > 140 and rim.r < 140
}

test "the replay draws the false path in coral and the honest one in green, near or far" {
  (tab, dealt) = (after_a_miss(), next_round(fresh))
  tick = dealt.violation.start + 24
  (fake, real) = (dealt.false_flight()[tick].position, dealt.honest[tick].position)
  wait(1s)
  expect not is_coral(color_seen(tab, close_up(dealt, stage_width(tab)).camera, fake))

  wait(4s)
  expect is_coral(color_seen(tab, close_up(dealt, stage_width(tab)).camera, fake))
  expect has_hollow_mark(tab, close_up(dealt, stage_width(tab)).camera, real)
  expect tab.texts(css(".account")) == [words.account(dealt)]

  tab.click("Zoom out")
  wait(1s)
  expect is_coral(color_seen(tab, Camera {}, fake)) and has_hollow_mark(tab, Camera {}, real)
}

fn expect_stones_in_place(tab: BrowserTab, shot: Camera, dealt: Round) {
  (end, beside) = (dealt.violation.start + 48, Vector { x: -4.0, y: -2.0 })
  stone = color_seen(tab, shot, dealt.false_flight()[end].position + beside)
  ghost = color_seen(tab, shot, dealt.honest[end].position + beside)
  expect stone.r > 230 and stone.b > 230 and stone.a == 255
  expect ghost.g > ghost.r + 40 and ghost.a < 200
}

test "each path runs between its marks, and ends at the right stone" {
  (tab, dealt) = (after_a_miss(), next_round(fresh))
  (shot, start) = (close_up(dealt, stage_width(tab)).camera, dealt.violation.start)
  wait(5s)
  between = [20, 21, 22, 26, 27, 28].map(ticks => start + ticks)
  expect between.all(tick => is_coral(color_seen(tab, shot, dealt.false_flight()[tick].position)))

  // The honest path is dashed, so only some of these fall on it.
  expect between.any(tick => color_seen(tab, shot, dealt.honest[tick].position).g > 200)
  expect_stones_in_place(tab, shot, dealt)
}

test "the stone that was wrongly picked has a gold ring, and no other has" {
  (tab, dealt) = (open_with(fresh), next_round(fresh))

  // This stone has left the cloud by the time of the violation.
  picked = 2
  expect dealt.culprit != picked
  tab.click("Begin the watch")
  wait_for_freeze()
  press_at(tab, :in_scene(dealt.flights[picked][physics.storm_ticks].position))
  tab.click("Zoom out")
  wait(5s)
  var ringed = List<Int>()
  for i, flight in dealt.flights {
    rim = flight[last_tick(dealt)].position + Vector { y: 9.0 }
    if rim.y > 0.0 and is_gold(color_seen(tab, Camera {}, rim)) { ringed.push(i) }
  }

  expect ringed == [picked]
}

test "the replay runs five times slower, and can be paused, moved and run again" {
  tab = after_a_miss()

  // The camera takes 0.9 seconds to arrive, and a fifth of the next two seconds is 48 ticks.
  wait(2900ms)
  tab.click("Pause")
  paused_at = tab.value(slider).to_int() else panic("the slider has no number")
  expect 46 <= paused_at <= 48
  wait(1s)
  expect tab.value(slider) == "{paused_at}"

  tab.click("Play")
  wait(2s)
  expect tab.value(slider) == "90"
  tab.click("Replay")
  expect tab.value(slider) == "0" and tab.is_visible("Pause")

  tab.type(slider, "70")
  wait(1s)
  expect tab.value(slider) == "70" and tab.is_visible("Play")
  expect saved_in(tab).outcomes.size == 1
}

test "the replay waits for the camera, unless the player has asked for less motion" {
  wants_less_motion = each(true, false)
  tab = open_with(Record { ..fresh, looks_used: 2 })
  tab.set_reduced_motion(wants_less_motion)
  tab.press("n")
  tab.press("2")
  wait(600ms)
  expect (tab.value(slider) != "0") == wants_less_motion
}

test "the next storm can begin in the middle of a replay, and has the whole scene" {
  tab = after_a_miss()
  wait(2s)
  tab.click("Next storm")
  wait(100ms)
  snow = on_canvas(tab, Vector { x: 10.0, y: 685.0 })
  expect tab.color_at(css("#scenery"), snow.x, snow.y).r > 120
  expect not tab.is_visible(slider)
}

fn is_green(color: TestColor) -> Bool { color.r < 140 and color.g > 200 and color.a > 240 }

// Each of these marks of the false path shows, unless the cheat is on it. Each of the honest path's
// shows at its true height, somewhere that's clear of the false path.
fn expect_side_by_side(tab: BrowserTab, dealt: Round, first_mark: Int) {
  framing = close_up(dealt, stage_width(tab))
  start = dealt.violation.start
  fake = dealt.false_flight()[start..=start + 48].map(stone => framing.on_screen(stone.position))
  for ticks in 6 * first_mark..=48 by 6 {
    spot = fake[ticks]
    if spot.distance_to(fake[48]) > physics.radius / framing.pixel() + 3.0 {
      expect is_coral(tab.color_at(css("#hail"), spot.x, spot.y))
    }

    real = framing.on_screen(dealt.honest[start + ticks].position)
    row = List.filled_by(framing.pixels_wide - 1, x => Vector { x: F64(x) + 0.5, y: real.y })
    expect row.sorted_by(it => it.distance_to(real).ordered_bits()).any(it => {
      fake.all(other => other.distance_to(it) > 10.0)
        and is_green(tab.color_at(css("#hail"), it.x, it.y))
    })
  }
}

test "paths that are on one upright line are drawn side by side, and the verdict is as it was" {
  set_time_limit(120s)
  (seed, account) = each(
    (u32(1), "leaving the ice 68% too fast. That put it 5.5 stone widths"),
    (u32(4), "lost 67% of its falling speed. That put it 5.5 stone widths"),
    (u32(5), "3.4 stone widths short of the ice. That put it 5.2 stone widths"),
  )
  (across, down) = each((1280, 800), (390, 660))
  tab = finished_replay(Record { seed }, 3, across, down)
  expect tab.has_text(css(".account"), account)
  expect_side_by_side(tab, next_round(Record { seed }), 1)
}

test "a path that's moved leaves the cheat and the honest stone at their true places" {
  (tab, dealt) = (finished_replay(Record { seed: 4 }, 3, 1280, 800), next_round(Record { seed: 4 }))
  framing = close_up(dealt, stage_width(tab))
  expect framing.parting.is_moved()
  expect_stones_in_place(tab, framing.camera, dealt)
}

// Paths begin at one point, so those that are left in place have until halfway to part.
test "the two paths can be told apart, for each kind at any level and on any screen" {
  set_time_limit(120s)
  kind = each(Kind.high_bounce, Kind.wrong_angle, Kind.early_turn, Kind.slow_fall)
  var rng = random.new(Int(kind))
  for _ in 0..3 {
    level = Level(1 + rng.below(10))
    var saved = all_missed_at(level, u32(rng.below(1 << 30)))
    while saved.next_ticket().kind != kind { saved.seed += 1 }

    tab = finished_replay(saved, 1, 320 + rng.below(1000), 800)
    expect_side_by_side(tab, next_round(saved), 4)
    tab.close()
  }
}
