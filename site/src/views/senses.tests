import test_tabs { css, role, wait }
import ../helpers {
  culprit_number, heading, innocent_number, next_round, open_with, saved_in, wait_for_freeze,
}
import ../record { Record }

with test_tabs

// With this seed, the fifth storm's cheat leaves at a wrong angle.
const under_way = Record {
  seed: 3,
  outcomes: [
    Outcome { kind: :wrong_angle, level: 1, is_caught: true },
    Outcome { kind: :slow_fall, level: 1, is_caught: false },
    Outcome { kind: :early_turn, level: 1, is_caught: true },
    Outcome { kind: :early_turn, level: 3, is_caught: false },
  ],
}

expect under_way.next_ticket().kind == :wrong_angle

test "each kind shows its own level and tally, and the dots show the watch" {
  tab = open_with(under_way)
  expect tab.texts(css(".senses li small")) == [
    "Level 1 · not met yet",
    "Level 3 · caught 1 of 1",
    "Level 2 · caught 1 of 2",
    "Level 1 · caught 0 of 1",
  ]
  expect tab.count(css(".senses li:nth-of-type(2) .reached")) == 3
  expect tab.is_visible("Watch 1, storm 5 of 12") and tab.is_visible(role(:img, "2 of 4 caught"))
  expect tab.count(css(".dots .hit:nth-of-type(odd)")) == 2 and tab.count(css(".dots .miss")) == 2
}

test "a catch raises its kind's level, and that outlasts a reload" {
  tab = open_with(under_way)
  tab.click("Next storm")
  wait_for_freeze()
  tab.click("Stone {culprit_number(next_round(under_way))}")
  expect tab.is_visible("This kind goes up to level 5, where it's subtler.")
  expect tab.is_visible("Watch 1, storm 5 of 12")
  tab.reload()
  expect tab.texts(css(".senses li small"))[1] == "Level 5 · caught 2 of 2"
  expect tab.is_visible("Watch 1, storm 6 of 12")
}

test "a miss lowers its kind's level" {
  tab = open_with(under_way)
  tab.click("Next storm")
  wait_for_freeze()
  tab.click("Stone {innocent_number(next_round(under_way))}")
  expect tab.is_visible("This kind goes back to level 2, where it's bolder.")
  expect tab.texts(css(".senses li small"))[1] == "Level 2 · caught 1 of 2"
}

test "an example is of the kind asked for, isn't counted, and can't interrupt a storm" {
  tab = open_with(under_way)
  tab.click("Show an example: Falls too slowly")
  expect heading(tab) == "An example" and tab.has_text(css(".account"), "It fell too slowly")
  tab.click("Show an example: Rebounds too high")
  wait(1s)
  expect tab.has_text(css(".account"), "It rebounded too high")
  expect saved_in(tab) == under_way
  tab.click("Next storm")
  expect tab.is_disabled("Show an example: Falls too slowly")
}
