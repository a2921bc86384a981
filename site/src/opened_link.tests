import test_tabs { css }
import ./helpers {
  after_answers, fresh, heading, last_look, link_to_next, main_button, open_with, saved_in,
  wait_for_freeze,
}
import ./record { Outcome }

with test_tabs

const known_link = "/?storm=1c943fe1349cd3efea31c52d2a"
expect known_link == link_to_next(fresh)

const bad_link = "That link couldn't be read."

test "the card is the same for every storm, and the storm waits while an example is shown" {
  cards =
    [fresh, Record { seed: 4 }].map(saved => open_with(none, address: link_to_next(saved)).screen())
  expect cards[0].lines()[1..] == cards[1].lines()[1..]

  tab = open_with(none, address: link_to_next(fresh))
  tab.click("Show an example: Falls too slowly")
  tab.click("Watch your friend's storm")
  expect heading(tab) == "Watch the hail" and tab.stored(:local, "record") is none
}

test "a link may be in capitals and among other parameters, and a newcomer's watch is yet to begin" {
  set_time_limit(120s)
  tab = open_with(none, address: "/?from=chat&storm=1C943FE1349CD3EFEA31C52D2A")
  expect heading(tab) == "A friend's storm"
  tab.click("Watch it")
  wait_for_freeze()
  tab.press("2")
  expect heading(tab) == "Caught it" and main_button(tab) == "Next storm"
  tab.click("Show an example: Falls too slowly")
  expect main_button(tab) == "Begin the watch"
  expect tab.stored_keys(:local).is_empty() and tab.stored_keys(:session).is_empty()
}

test "a friend's storm is still offered after starting over, and leaves the new record alone" {
  set_time_limit(120s)
  caught = Outcome { kind: :slow_fall, level: 1, is_caught: true }
  tab = open_with(Record { seed: 4, outcomes: [caught] }, address: known_link)
  expect tab.texts(css(".controls"))
    == ["Your friend's storm hasn't begun. Every stone in this one is honest."]
  tab.click("Start over")
  tab.click("Forget them")
  expect heading(tab) == "A friend's storm"
  tab.click("Watch it")
  wait_for_freeze()
  tab.press("2")
  expect heading(tab) == "Caught it"
  expect saved_in(tab).outcomes.is_empty() and saved_in(tab).looks_used == 0
}

test "a link that can't be read says so, and the player's own storm comes next" {
  set_time_limit(120s)
  own = after_answers(["", "C", "", ""])
  tab = open_with(own, address: each("/?storm=nonsense", "/?storm=", "/?storm=%ff%"))
  expect heading(tab) == "One stone will cheat" and tab.is_visible(bad_link)
  tab.click("Next storm")
  expect heading(tab) == "Watch the hail" and saved_in(tab) == Record { ..own, looks_used: 1 }
  tab.reload()
  expect heading(tab) == "One stone will cheat" and not tab.is_visible(bad_link)
}

test "a link gives no more looks at the player's own storm, until they've answered it" {
  set_time_limit(120s)
  tab = open_with(Record { ..fresh, looks_used: 1 }, address: link_to_next(fresh))
  other = open_with(none, address: link_to_next(fresh))
  expect heading(tab) == "Your own storm" and heading(other) == "Your own storm"
  tab.click("Go back to your storm")
  expect tab.is_visible(last_look)
  tab.visit(link_to_next(fresh))
  tab.press("n")
  expect heading(tab) == "Which one cheated?"
  tab.press("2")
  expect tab.is_visible("This kind goes up to level 2, where it's subtler.")

  expect heading(other) == "A friend's storm"
  other.click("Watch it")
  expect heading(other) == "Watch the hail" and saved_in(other).looks_used == 0
}

test "a link to the player's own storm outlasts an example, and goes once they go back to it" {
  tab = open_with(Record { ..fresh, looks_used: 1 }, address: known_link)
  tab.click("Show an example: Falls too slowly")
  expect main_button(tab) == "Go back to your storm" and tab.address() == known_link
  tab.press("n")
  expect tab.is_visible(last_look) and tab.address() == "/"
}
