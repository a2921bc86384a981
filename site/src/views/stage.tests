import random
import test_tabs { BrowserTab, css, wait }
import ../dice { roll }
import ../helpers { fresh, heading, next_round, on_canvas, open_with, saved_in, wait_for_freeze }
import ../physics { storm_ticks }
import ../pointers { point_mouse, press_at }
import ../record { Record }

with test_tabs

// A new canvas is 300 by 150.
test "a stage that's 300 pixels wide shows the whole scene, down to the snow" {
  tab = open_with(fresh, width: 324, height: 640)
  wait(100ms)
  expect tab.bounding_box(css("#stage")).width == 300.0
  expect tab.color_at(css("#scenery"), 3.0, 214.0).r > 120
}

// The snow's edge is where the scene has it, and the hail's canvas has the scenery's shape.
fn expect_true_picture(tab: BrowserTab) {
  for (y, is_snow) in [(665.0, false), (683.0, true)] {
    spot = on_canvas(tab, Vector { x: 15.0, y })
    expect (tab.color_at(css("#scenery"), spot.x, spot.y).r > 120) == is_snow
  }

  for side in ["width", "height"] {
    expect tab.attribute(css("#hail"), side) == tab.attribute(css("#scenery"), side)
  }
}

test "the scene fills the stage when the page opens, at each width of a small phone" {
  set_time_limit(120s)
  tab = open_with(fresh)
  for across in 320..=360 {
    tab.resize(across, 640)
    tab.reload()
    wait(100ms)
    expect_true_picture(tab)
  }
}

test "the scene fills the stage on screens of any size and density, and after a move to one" {
  set_time_limit(120s)
  tab = open_with(fresh)
  var rng = random.new(1)
  for i in 0..16 {
    (across, down) = (320 + rng.below(1280), 320 + rng.below(900))
    tab.resize(across, down, pixel_ratio: roll(edit rng, 1.0, 3.0))
    if i % 2 == 0 { tab.reload() }
    wait(100ms)
    expect_true_picture(tab)
  }
}

test "the replay has its slider in a small window that's wider than it's tall" {
  tab = open_with(fresh, width: 620, height: 500)
  tab.click("Show an example: Falls too slowly")
  expect tab.bounding_box("Moment in the replay").width >= 40.0
}

test "the replay's controls have room under the stage, whatever the window's shape" {
  set_time_limit(120s)
  tab = open_with(fresh)
  tab.click("Show an example: Falls too slowly")

  // The layout changes at whole numbers of rems, and is tightest just past one.
  for down in [321, 481, 801] {
    for across in 321..=881 by 16 {
      tab.resize(across, down)
      stage = tab.bounding_box(css("#stage"))
      for box in tab.bounding_boxes(css(".controls button, .controls input")) {
        expect box.width >= 40.0
        expect stage.x - 0.5 <= box.x and box.x + box.width <= stage.x + stage.width + 0.5
      }
    }
  }
}

test "a frozen storm is painted again at a new size, with each number on its stone" {
  (tab, dealt) = (open_with(fresh), next_round(fresh))
  tab.click("Begin the watch")
  wait_for_freeze()
  tab.resize(1000, 600)
  wait(100ms)

  // The stone that's pointed at turns gold, and the others stay white.
  places = dealt.flights.map(flight => flight[storm_ticks].position)
  point_mouse(tab, :in_scene(places[4]))
  wait(100ms)
  for i, place in places {
    rim = on_canvas(tab, place + Vector { x: 10.5 })
    color = tab.color_at(css("#hail"), rim.x, rim.y)
    expect color.r > 230 and (color.b < 160) == (i == 4)
  }
}

// Where the stones of the storm that's due will be when it freezes.
fn frozen_places(tab: BrowserTab) -> List<Vector> {
  next_round(saved_in(tab)).flights.map(flight => flight[storm_ticks].position)
}

fn gold_places(tab: BrowserTab) -> List<Vector> {
  frozen_places(tab).filter(place => {
    rim = on_canvas(tab, place + Vector { x: 10.5 })
    tab.color_at(css("#hail"), rim.x, rim.y).b < 160
  })
}

test "a stone that was clicked leaves no stone of the next storm gold" {
  tab = open_with(Record { seed: 31 })
  tab.click("Begin the watch")
  wait_for_freeze()

  // With this seed, that one is in the snow, far from every stone of the next storm.
  press_at(tab, :in_scene(frozen_places(tab)[4]))
  tab.press("n")
  wait_for_freeze()
  expect gold_places(tab).is_empty()
}

type Phase = before_storm | falling | frozen

test "the gold stone is the one that a press picks, whenever the pointer got there" {
  set_time_limit(120s)
  tab = open_with(fresh)
  var rng = random.new(2)
  for phase in Phase.all.reversed() + Phase.all {
    (dealt, stone) = (next_round(saved_in(tab)), rng.below(9))
    place = dealt.flights[stone][storm_ticks].position
    if phase == :before_storm { point_mouse(tab, :in_scene(place)) }
    tab.press("n")
    if phase == :falling { point_mouse(tab, :in_scene(place)) }
    wait_for_freeze()
    if phase == :frozen {
      tab.hover(css("h1"))
      wait(100ms)
      expect gold_places(tab).is_empty()
      point_mouse(tab, :in_scene(place))
      wait(100ms)
    }

    expect gold_places(tab) == [place]
    tab.pointer_down()
    tab.pointer_up()
    expect heading(tab) == if stone == dealt.culprit { "Caught it" } else { "It got away" }
  }
}

// How many pixels wide a stone's digit is, a little below its middle.
fn digit_width(tab: BrowserTab, center: Vector) -> Int {
  middle = on_canvas(tab, center)
  var dark = List<Int>()
  for x in -8..=8 {
    if tab.color_at(css("#hail"), middle.x + F64(x), middle.y + 2.0).r < 130 { dark.push(x) }
  }

  (dark.last() else -1) - (dark.first() else 0) + 1
}

test "the stone that wears a thin 1 is the leftmost, and the eighth wears a fat 8" {
  (tab, dealt) = (open_with(fresh), next_round(fresh))
  tab.click("Begin the watch")
  wait_for_freeze()
  places = dealt.flights.map(flight => flight[storm_ticks].position)
  from_left = places.sorted_by(place => place.x.to_int_clamped())
  expect 1 <= digit_width(tab, from_left[0]) <= 4
  expect digit_width(tab, from_left[7]) >= 7
}

test "random use never breaks the page" {
  set_time_limit(120s)
  tab = open_with(fresh)
  tab.run_random_steps(30)
}
