import test_tabs { BrowserTab, css, open_tab, role }
import ../helpers { culprit_number, heading, next_round, open_with, saved_in, wait_for_freeze }
import ../record { Record }

with test_tabs

// A player who catches every early turn, wrong angles up to level 3, high rebounds at level 1 and
// no slow falls.
fn played(storms: Int) -> Record {
  var saved = Record { seed: 4 }
  for _ in 0..storms {
    ticket = saved.next_ticket()
    limit = match ticket.kind {
      :early_turn => 10
      :wrong_angle => 3
      :high_bounce => 1
      :slow_fall => 0
    }

    _ = saved.add(ticket, ticket.level <= limit)
  }

  saved
}

fn column(tab: BrowserTab, number: Int) -> List<Text> {
  tab.texts(css(".report tbody tr > :nth-child({number})"))
}

test "the twelfth storm leads to the reading, and from there to the next watch" {
  tab = open_with(played(11))
  expect not tab.is_visible(role(:button, "Your reading"))
  tab.click("Next storm")
  wait_for_freeze()
  tab.click("Stone {culprit_number(next_round(played(11)))}")
  expect tab.is_visible("Watch 1, storm 12 of 12")
  tab.click("See your reading")

  // That last catch was a wrong angle at level 5, which draws that kind level with early turns.
  expect tab.is_visible("So far, a wrong angle and an early turn are ahead")
  expect tab.texts(css(".caution"))
    == ["This is only a hunch. They're ahead by 9 points, and a lead of 30 makes it clear."]
  tab.click("Keep watching")
  expect not tab.is_visible(role(:dialog)) and heading(tab) == "Watch the hail"
  expect tab.is_visible("Watch 2, storm 1 of 12") and tab.is_disabled("Your reading")
}

test "the reading ranks the kinds by points, and leaves out a watch that's under way" {
  tab = open_with(played(17))
  tab.click("Your reading")
  expect tab.has_text(css(".eyebrow"), "after 1 watch")
  expect column(tab, 1)
    == ["Turns before contact", "Leaves at a wrong angle", "Rebounds too high", "Falls too slowly"]
  expect column(tab, 2) == ["7", "4", "1", "1"]
  expect column(tab, 3) == ["3 of 3", "2 of 3", "1 of 3", "0 of 3"]

  // Levels 5, 3 and 1 aim at gaps of 39.6, 62.7 and 99, and a stone is 18 wide.
  expect column(tab, 4)
    == ["About 2.2 stone widths", "About 3.5 stone widths", "About 5.5 stone widths", "None yet"]
  bounces = ".report tbody tr:nth-of-type(3)"
  expect tab.attribute(css("{bounces} .staircase polyline"), "points") == "6,41 60,33 114,37"
  expect tab.count(css("{bounces} .staircase .hit:first-of-type")) == 1
  expect tab.count(css(".staircase .hit")) == 6
}

test "the reading can be copied, and closed" {
  tab = open_with(played(12))
  tab.click("Your reading")
  tab.click("Copy to share")
  expect tab.copied() == """
    The Impossible Hailstone: I caught 6 of 12.
    ▰▰▰▰▰▰▰▱▱▱ Turns before contact
    ▰▰▰▰▱▱▱▱▱▱ Leaves at a wrong angle
    ▰▱▱▱▱▱▱▱▱▱ Rebounds too high
    ▰▱▱▱▱▱▱▱▱▱ Falls too slowly
    """
  tab.click("Close")
  expect not tab.is_visible(role(:dialog))
}

test "starting over asks first, and then forgets everything" {
  tab = open_with(played(5))
  tab.click("Start over")
  tab.press("escape")
  expect saved_in(tab) == played(5)
  tab.click("Start over")
  tab.click("Forget them")
  expect saved_in(tab).outcomes.is_empty() and saved_in(tab).seed != 4
  expect tab.is_visible("Begin the watch") and tab.is_visible("Watch 1, storm 1 of 12")
}

test "no key starts a storm behind a dialog" {
  tab = open_with(played(13))
  tab.click(each("Start over", "Your reading"))
  tab.press("n")
  expect tab.is_visible(role(:dialog)) and heading(tab) == "One stone will cheat"
}

const unreadable = "Your saved record couldn't be read, so play starts afresh."

test "a saved record that can't be read gives a fresh start, says so and is kept" {
  text = each("not a record", `{"seed":1,"outcomes":[{"kind":"teleport"}]}`)
  tab = open_with(played(5))
  tab.store(:local, "record", text)
  tab.reload()
  expect tab.is_visible(unreadable)
  tab.click("Begin the watch")
  expect heading(tab) == "Watch the hail"
  wait_for_freeze()
  tab.click("Stone 1")
  tab.reload()
  expect not tab.is_visible(unreadable) and saved_in(tab).outcomes.size == 1
  expect tab.stored(:local, "record.unread") == text
}

test "nobody else is told that their record can't be read" {
  tab = open_tab("/")
  expect not tab.is_visible(unreadable)

  // This one is from before looks were counted.
  older = `{"seed":3,"outcomes":[{"kind":"slow_fall","level":1,"is_caught":true}]}`
  tab.store(:local, "record", older)
  tab.reload()
  expect not tab.is_visible(unreadable) and tab.is_visible("Level 3 · caught 1 of 1")
  tab.click("Next storm")
  expect saved_in(tab).looks_used == 1
}
