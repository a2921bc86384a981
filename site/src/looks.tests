import json
import random
import test_tabs { BrowserTab, css, open_tab, wait }
import ./helpers {
  clock_of, culprit_number, fresh, heading, last_look, next_round, open_with, saved_in,
  wait_for_freeze,
}
import ./pointers { press_cheat }
import ./record { Outcome, Record }

with test_tabs

const both_used = "Both looks at this storm are used."
const second_look = "It took a second look."

// The level and the tally of wrong angles.
fn angles(tab: BrowserTab) -> Text { tab.texts(css(".senses li small"))[1] }

fn begin_after_reload(tab: BrowserTab) {
  tab.reload()
  tab.click("Begin the watch")
}

test "a storm can be watched once more, and no more than that" {
  tab = open_with(fresh)
  tab.click("Begin the watch")
  wait_for_freeze()
  tab.click("Watch once more")
  expect heading(tab) == "Watch the hail"
  wait_for_freeze()
  expect not tab.is_visible("Watch once more")
  tab.click("Stone {culprit_number(next_round(fresh))}")
  expect heading(tab) == "Caught it"
}

test "a reload uses up the second look, and after another the storm comes back frozen" {
  set_time_limit(120s)
  tab = open_with(fresh)
  tab.click("Begin the watch")
  wait(1s)
  expect not tab.is_visible(last_look)
  begin_after_reload(tab)
  expect clock_of(tab) < 10.0
  was_told = tab.is_visible(last_look)
  wait_for_freeze()
  expect not tab.is_visible("Watch once more") and was_told
  tab.press("r")
  expect heading(tab) == "Which one cheated?" and saved_in(tab).outcomes.is_empty()

  begin_after_reload(tab)
  expect heading(tab) == "Which one cheated?" and tab.is_visible("Stone 9")
  expect tab.is_visible(both_used) and not tab.is_visible("Watch once more")
  tab.press("2")
  expect heading(tab) == "Caught it" and tab.is_visible(second_look)
  expect angles(tab) == "Level 2 · caught 1 of 1"
  wait(2s)
  expect tab.value("Moment in the replay") != "0"

  tab.click("Next storm")
  expect not tab.is_visible(last_look)
  wait_for_freeze()
  expect not tab.is_visible(both_used)
  tab.click("Watch once more")
  expect heading(tab) == "Watch the hail" and tab.is_visible(last_look)
}

test "a second tab gets the last look, and then the first can't play the storm again" {
  set_time_limit(120s)
  (first, second) = (open_with(fresh), open_with(none))
  first.click("Begin the watch")
  wait_for_freeze()
  expect first.is_visible("Watch once more")
  second.click("Begin the watch")
  expect not first.is_visible("Watch once more") and first.is_visible(both_used)
  expect heading(second) == "Watch the hail" and second.is_visible(last_look)
  first.press("r")
  expect heading(first) == "Which one cheated?"
}

test "a second look's catch climbs one level, and a first look's still climbs two after it" {
  set_time_limit(120s)
  tab = open_with(fresh)
  tab.click("Begin the watch")
  wait_for_freeze()
  tab.click("Watch once more")
  wait(1500ms)
  press_cheat(tab)
  expect heading(tab) == "Caught it" and tab.is_visible(second_look)
  expect angles(tab) == "Level 2 · caught 1 of 1"
  tab.reload()
  expect angles(tab) == "Level 2 · caught 1 of 1"

  tab.click("Next storm")
  wait_for_freeze()
  tab.press("{culprit_number(next_round(saved_in(tab)))}")
  expect heading(tab) == "Caught it" and not tab.is_visible(second_look)
  expect angles(tab) == "Level 4 · caught 2 of 2"
}

test "a catch in the first tab is a second look's once another tab has begun the last look" {
  set_time_limit(120s)
  (first, second) = (open_with(fresh), open_with(none))
  first.click("Begin the watch")
  wait_for_freeze()
  second.click("Begin the watch")
  first.press("2")
  expect heading(first) == "Caught it" and first.is_visible(second_look)
  expect angles(first) == "Level 2 · caught 1 of 1" and angles(second) == angles(first)
}

test "a tab that hasn't heard of the last look still counts its catch as a second look's" {
  tab = open_with(fresh)
  tab.click("Begin the watch")
  wait_for_freeze()
  tab.store(:local, "record", json.encode(Record { ..fresh, looks_used: 2 }), is_heard: false)
  tab.press("2")
  expect tab.is_visible(second_look) and angles(tab) == "Level 2 · caught 1 of 1"
}

test "a tab that hasn't heard of the last look is still refused another" {
  tab = open_with(fresh)
  tab.click("Begin the watch")
  wait_for_freeze()
  tab.store(:local, "record", json.encode(Record { ..fresh, looks_used: 2 }), is_heard: false)
  tab.click("Watch once more")
  expect heading(tab) == "Which one cheated?" and tab.is_visible(both_used)
}

test "a storm that the record has moved on from can't use the next storm's looks" {
  tab = open_with(fresh)
  tab.click("Begin the watch")
  wait_for_freeze()
  tab.store(:local, "record", json.encode(Record { seed: 12 }))
  tab.press("r")
  expect tab.is_visible("Your record has moved on in another tab.")
  expect heading(tab) == "Which one cheated?" and saved_in(tab) == Record { seed: 12 }
}

test "examples use no look, and starting over gives two" {
  miss = Outcome { kind: :slow_fall, level: 1, is_caught: false }
  tab = open_with(Record { seed: 11, outcomes: [miss], looks_used: 1 })
  tab.click("Show an example: Falls too slowly")
  tab.press("r")
  expect saved_in(tab).looks_used == 1
  tab.click("Start over")
  tab.click("Forget them")
  tab.click("Begin the watch")
  expect saved_in(tab).looks_used == 1 and not tab.is_visible(last_look)
}

test "with nothing saved, the first storm comes back after a reload for its last look" {
  tab = open_tab("/")
  tab.click("Begin the watch")
  seed = saved_in(tab).seed
  begin_after_reload(tab)
  expect tab.is_visible(last_look) and saved_in(tab) == Record { seed, looks_used: 2 }
}

test "if the browser can't save, play goes on, with two looks until a reload" {
  set_time_limit(120s)
  tab = open_with(fresh)
  tab.set_storage_full(true)
  tab.click("Begin the watch")
  wait_for_freeze()
  tab.click("Watch once more")
  wait_for_freeze()
  expect tab.is_visible(both_used)
  tab.press("2")
  expect tab.is_visible("This kind goes up to level 2, where it's subtler.")
  tab.click("Next storm")
  expect heading(tab) == "Watch the hail" and not tab.is_visible(last_look)
}

fn is_playing(tab: BrowserTab) -> Bool { heading(tab) == "Watch the hail" }

test "each storm plays the first two times that it's asked for, by any tab and in any way" {
  set_time_limit(300s)
  var rng = random.new(each(0..3))
  tabs = [open_with(fresh), open_with(none)]

  // Storms are numbered by how many had been answered when they were dealt.
  var answered = 0, times_asked = Map<Int, Int>(), on_stage: List<Int?> = [none, none]
  for _ in 0..14 {
    which = rng.below(2)
    tab = tabs[which]
    if on_stage[which] is some(storm) and rng.below(3) > 0 {
      if is_playing(tab) { wait_for_freeze() }
      if rng.below(2) == 0 {
        tab.press("1")
        if storm == answered { answered += 1 }
        on_stage[which] = none
        continue
      }

      tab.press("r")
    } else {
      if on_stage[which] is not none { tab.reload() }
      tab.press("n")
      on_stage[which] = answered
    }

    edit times = times_asked.get_or_insert(on_stage[which] else panic("a storm is on"), 0)
    times += 1
    expect is_playing(tab) == (times <= 2)
  }

  expect saved_in(tabs[0]).outcomes.size == answered
  expect answered > 0 and times_asked.any((_, times) => times > 2)
}
