import test_tabs { BrowserTab, css, open_tab, wait }
import ./helpers {
  clock_of, culprit_number, fresh, heading, innocent_number, next_round, on_canvas, open_with,
  saved_in, wait_for_freeze,
}
import ./physics { position_at, storm_ticks }
import ./pointers { press_at, press_cheat }
import ./record { Outcome, Record }
import ./vector { Vector }

with test_tabs

fn is_stone_at(tab: BrowserTab, point: Vector) -> Bool {
  pixel = on_canvas(tab, point)
  color = tab.color_at(css("#hail"), pixel.x, pixel.y)
  color.a == 255 and color.b > 240
}

test "the first screen shows a citadel under a night sky, and says what to do" {
  tab = open_tab("/")
  wait(100ms)
  middle = on_canvas(tab, Vector { x: 480.0, y: 300.0 })
  expect tab.color_at(css("#scenery"), 5.0, 5.0).b < 100
  expect tab.color_at(css("#scenery"), middle.x, middle.y).b > 100
  expect heading(tab) == "One stone will cheat" and tab.is_focused("Begin the watch")
  expect tab.has_text(css(".prompt"), "On a first look, a click before it cheats is a miss.")
}

test "naming the culprit when the storm has frozen is a catch" {
  tab = open_with(fresh)
  tab.click("Begin the watch")
  wait(6s)
  expect heading(tab) == "Watch the hail" and not tab.is_visible("Stone 1")
  wait(700ms)
  expect heading(tab) == "Which one cheated?" and tab.is_visible("Stone 1")
  tab.click("Stone {culprit_number(next_round(fresh))}")
  expect heading(tab) == "Caught it"
  expect saved_in(tab).outcomes
    == [Outcome { kind: fresh.next_ticket().kind, level: 1, is_caught: true }]
}

test "naming an honest stone is a miss" {
  tab = open_with(fresh)
  tab.click("Begin the watch")
  wait_for_freeze()
  tab.click("Stone {innocent_number(next_round(fresh))}")
  expect heading(tab) == "It got away"
  expect saved_in(tab).outcomes.map(outcome => outcome.is_caught) == [false]
}

test "the stones that are painted are the round's, and the culprit can be caught in flight" {
  (tab, dealt) = (open_with(fresh), next_round(fresh))
  tab.click("Begin the watch")
  wait(Duration.from_ms(dealt.violation.judged_until() * 1000 / 120))
  clock = clock_of(tab)
  for flight in dealt.flights {
    if position_at(flight, clock).y > 0.0 { expect is_stone_at(tab, position_at(flight, clock)) }
  }

  expect not is_stone_at(tab, position_at(dealt.honest, clock))
  press_at(tab, :in_scene(position_at(dealt.false_flight(), clock)))
  expect heading(tab) == "Caught it"
}

fn playing_for(time: Duration) -> BrowserTab {
  tab = open_with(fresh)
  tab.click("Begin the watch")
  wait(time)
  tab
}

test "a press on the cheat before it has cheated is too soon, and a miss like any other" {
  set_time_limit(120s)
  tab = playing_for(1500ms)
  press_cheat(tab)
  expect heading(tab) == "Too soon" and tab.has_text(css(".prompt"), "No stone had cheated yet.")
  expect tab.count(css(".dots .miss")) == 1 and tab.count(css(".dots .hit")) == 0
  expect tab.is_visible("Level 1 · caught 0 of 1")
  wait(2s)
  expect tab.value("Moment in the replay") != "0"

  tab.click("Next storm")
  wait_for_freeze()
  tab.press("{culprit_number(next_round(saved_in(tab)))}")
  expect heading(tab) == "Caught it" and tab.is_visible("Level 2 · caught 1 of 2")
}

test "an early press on empty sky does nothing, and one on an honest stone is too soon" {
  (tab, dealt) = (playing_for(1500ms), next_round(fresh))
  press_at(tab, :in_scene(Vector { x: 20.0, y: 200.0 }))
  expect heading(tab) == "Watch the hail" and saved_in(tab).outcomes.is_empty()
  places = dealt.flights.map(flight => position_at(flight, clock_of(tab)))
  honest = places.first_where(place => place.y > 20.0 and place != places[dealt.culprit])
  press_at(tab, :in_scene(honest else panic("an honest stone is in sight")))
  expect heading(tab) == "Too soon" and tab.is_visible("Level 1 · caught 0 of 1")
}

test "a press on the cheat just after it has cheated is a catch" {
  tab = playing_for(2100ms)
  press_cheat(tab)
  expect heading(tab) == "Caught it" and tab.is_visible("Level 3 · caught 1 of 1")
}

test "a press on nothing is no answer, and a second press on a stone isn't another" {
  (tab, dealt) = (open_with(fresh), next_round(fresh))
  tab.click("Begin the watch")
  wait_for_freeze()
  press_at(tab, :in_scene(Vector { x: 480.0, y: 650.0 }))
  expect heading(tab) == "Which one cheated?"
  press_at(tab, :in_scene(dealt.flights[(dealt.culprit + 1) % 9][storm_ticks].position))
  press_at(tab, :in_scene(dealt.false_flight()[storm_ticks].position))
  expect heading(tab) == "It got away" and saved_in(tab).outcomes.size == 1
}

test "two tabs that answer the same storm count it once" {
  set_time_limit(120s)
  (first, second) = (open_with(fresh), open_with(none))
  first.click("Begin the watch")
  second.click("Begin the watch")
  wait_for_freeze()
  first.click("Stone {innocent_number(next_round(fresh))}")
  second.click("Stone {culprit_number(next_round(fresh))}")
  expect second.has_text(css(".prompt"), "isn't counted")
  expect not first.has_text(css(".prompt"), "isn't counted")
  expect saved_in(second).outcomes.map(outcome => outcome.is_caught) == [false]
}

test "the sound can be turned off, and stays off" {
  tab = open_with(fresh)
  tab.click("Turn the sound off")
  tab.reload()
  tab.click("Turn the sound on")
  expect tab.attribute(css("header button"), "aria-label") == "Turn the sound off"
}
