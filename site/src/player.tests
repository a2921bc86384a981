import test_tabs { open_tab }
import ./helpers { after_answers, heading, open_with, saved_in, uneven, wait_for_freeze }

with test_tabs

test "starting over asks first, and then forgets everything" {
  before = after_answers(uneven, seed: 4, storms: 5)
  tab = open_with(before)
  tab.click("Start over")
  tab.press("escape")
  expect saved_in(tab) == before
  tab.click("Start over")
  tab.click("Forget them")
  expect saved_in(tab).outcomes.is_empty() and saved_in(tab).seed != 4
  expect tab.is_visible("Begin the watch") and tab.is_visible("Watch 1, storm 1 of 12")
}

const unreadable = "Your saved record couldn't be read, so play starts afresh."

test "a saved record that can't be read gives a fresh start, says so and is kept" {
  text = each("not a record", `{"seed":1,"outcomes":[{"kind":"teleport"}]}`)
  tab = open_with(after_answers(uneven, seed: 4, storms: 5))
  tab.store(:local, "record", text)
  tab.reload()
  expect tab.is_visible(unreadable)
  tab.click("Begin the watch")
  expect heading(tab) == "Watch the hail"
  wait_for_freeze()
  tab.click("Stone 1")
  tab.reload()
  expect not tab.is_visible(unreadable) and saved_in(tab).outcomes.size == 1
  expect tab.stored(:local, "record.unread") == text
}

test "nobody else is told that their record can't be read" {
  tab = open_tab("/")
  expect not tab.is_visible(unreadable)

  // This one is from before looks were counted.
  older = `{"seed":3,"outcomes":[{"kind":"slow_fall","level":1,"is_caught":true}]}`
  tab.store(:local, "record", older)
  tab.reload()
  expect not tab.is_visible(unreadable) and tab.is_visible("Level 3 · caught 1 of 1")
  tab.click("Next storm")
  expect saved_in(tab).looks_used == 1
}
