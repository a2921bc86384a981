import test_tabs { css, role, wait }
import ../helpers {
  after_answers, culprit_number, fresh, heading, next_round, open_with, saved_in, uneven,
  wait_for_freeze,
}
import ../record { Record }

with test_tabs

test "a whole round can be played by keyboard" {
  tab = open_with(fresh)
  tab.press("enter")
  wait_for_freeze()
  tab.press("r")
  expect heading(tab) == "Watch the hail"
  wait_for_freeze()
  tab.press("{culprit_number(next_round(fresh))}")
  expect heading(tab) == "Caught it" and tab.is_focused("Next storm")

  tab.press("r")
  tab.press("z")
  tab.press("m")
  expect tab.is_visible("Play")
    and tab.is_visible("Zoom in")
    and tab.is_visible("Turn the sound on")
  tab.press("n")
  expect tab.is_visible("Watch 1, storm 2 of 12")
}

test "no key answers, skips or restarts a storm that's still falling" {
  tab = open_with(fresh)
  tab.press("n")
  wait(4s)
  for key in ["3", "n", "r", "z", "enter"] { tab.press(key) }
  expect heading(tab) == "Watch the hail"
  wait(2700ms)
  expect heading(tab) == "Which one cheated?" and saved_in(tab) == Record { ..fresh, looks_used: 1 }
}

test "a number that's pressed during the replay isn't a second answer" {
  tab = open_with(fresh)
  tab.press("n")
  wait_for_freeze()
  tab.press("1")
  tab.press("2")
  expect saved_in(tab).outcomes.size == 1 and tab.count(css(".account")) == 1
}

test "no key starts a storm behind a dialog" {
  tab = open_with(after_answers(uneven, seed: 4, storms: 13))
  tab.click(each("Start over", "Your reading"))
  tab.press("n")
  expect tab.is_visible(role(:dialog)) and heading(tab) == "One stone will cheat"
}
