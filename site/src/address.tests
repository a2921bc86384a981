import json
import test_tabs { BrowserTab, css, wait }
import ./helpers {
  after_answers, clock_of, fresh, heading, link_to_next, main_button, next_round, open_with,
  saved_in, wait_for_freeze,
}
import ./physics { position_at }
import ./pointers { press_at }
import ./record { Outcome, Record }

with test_tabs

const known_link = "/?storm=1c943fe1349cd3efea31c52d2a"
expect known_link == link_to_next(fresh)

const last_look = "This is your last look at this storm."
const bad_link = "That link couldn't be read."

test "a friend's storm can be too soon or take a second look, and each opening plays it afresh" {
  set_time_limit(120s)
  tab = open_with(none, address: link_to_next(fresh))
  expect heading(tab) == "A friend's storm" and tab.is_focused("Watch it")
  tab.click("Watch it")
  wait(1500ms)
  press_at(tab, :in_scene(position_at(next_round(fresh).false_flight(), clock_of(tab))))
  expect heading(tab) == "Too soon"
  wait(2s)
  expect tab.value("Moment in the replay") != "0"

  tab.visit(link_to_next(fresh))
  tab.click("Watch it")
  wait_for_freeze()
  expect tab.count(css(".remark")) == 0
  tab.click("Watch once more")
  expect tab.is_visible(last_look)
  wait_for_freeze()
  expect not tab.is_visible("Watch once more")
  tab.press("r")
  tab.press("2")
  expect heading(tab) == "Caught it" and tab.is_visible("It took a second look.")
  expect tab.stored_keys(:local).is_empty() and tab.stored_keys(:session).is_empty()
}

test "a friend's storm leaves the record alone, and then the player's own watch goes on" {
  set_time_limit(120s)
  own = Record { seed: 4, looks_used: 1 }
  tab = open_with(own, address: link_to_next(after_answers(["", "C", "", ""])))
  tab.press("n")
  wait_for_freeze()
  tab.click("Watch once more")
  wait_for_freeze()
  tab.press("1")
  expect heading(tab) == "It got away"
  expect tab.is_visible("This was a friend's storm, at level 3, and isn't counted.")
  expect tab.stored(:local, "record") == json.encode(own)

  // On a small phone this button is far down, and the address changes as the stage is scrolled to.
  tab.resize(320, 480)
  tab.click("Next storm")
  expect tab.is_visible(last_look)
  wait_for_freeze()
  tab.press("9")
  expect heading(tab) == "Caught it" and tab.has_text(css(".account"), "It fell too slowly")
  tab.reload()
  expect heading(tab) == "One stone will cheat" and tab.address() == "/"
}

test "the card is the same for every storm, and the storm waits while an example is shown" {
  cards =
    [fresh, Record { seed: 4 }].map(saved => open_with(none, address: link_to_next(saved)).screen())
  expect cards[0].lines()[1..] == cards[1].lines()[1..]

  tab = open_with(none, address: link_to_next(fresh))
  tab.click("Show an example: Falls too slowly")
  tab.click("Watch your friend's storm")
  expect heading(tab) == "Watch the hail" and tab.stored(:local, "record") is none
}

test "a link that can't be read says so, and the player's own storm comes next" {
  set_time_limit(120s)
  own = after_answers(["", "C", "", ""])
  tab = open_with(own, address: each("/?storm=nonsense", "/?storm=", "/?storm=%ff%"))
  expect heading(tab) == "One stone will cheat" and tab.is_visible(bad_link)
  tab.click("Next storm")
  expect heading(tab) == "Watch the hail" and saved_in(tab) == Record { ..own, looks_used: 1 }
  tab.reload()
  expect heading(tab) == "One stone will cheat" and not tab.is_visible(bad_link)
}

test "a friend's storm says that a record is unreadable, and doesn't save over it" {
  tab = open_with(none)
  tab.store(:local, "record", "torn")
  tab.visit(link_to_next(fresh))
  expect tab.is_visible("Your saved record couldn't be read, so play starts afresh.")
  tab.click("Watch it")
  wait_for_freeze()
  tab.press("2")
  expect heading(tab) == "Caught it" and tab.stored(:local, "record") == "torn"
}

test "a link gives no more looks at the player's own storm, until they've answered it" {
  set_time_limit(120s)
  tab = open_with(Record { ..fresh, looks_used: 1 }, address: link_to_next(fresh))
  other = open_with(none, address: link_to_next(fresh))
  expect heading(tab) == "Your own storm" and heading(other) == "Your own storm"
  tab.click("Go back to your storm")
  expect tab.is_visible(last_look)
  tab.visit(link_to_next(fresh))
  tab.press("n")
  expect heading(tab) == "Which one cheated?"
  tab.press("2")
  expect tab.is_visible("This kind goes up to level 2, where it's subtler.")

  expect heading(other) == "A friend's storm"
  other.click("Watch it")
  expect heading(other) == "Watch the hail" and saved_in(other).looks_used == 0
}

test "a friend's storm and the player's own, in two tabs at once, leave each other alone" {
  set_time_limit(120s)
  own = open_with(Record { seed: 4 })
  friends = open_with(none, address: link_to_next(fresh))
  friends.click("Watch it")
  own.click("Begin the watch")
  wait_for_freeze()
  own.press("9")
  answered = saved_in(own)
  friends.click("Watch once more")
  wait_for_freeze()
  friends.press("2")
  expect heading(friends) == "Caught it" and saved_in(own) == answered
  expect answered.outcomes.map(it => it.is_caught and not it.is_second_look) == [true]
}

test "a friend's storm is still offered after starting over, and leaves the new record alone" {
  set_time_limit(120s)
  caught = Outcome { kind: :slow_fall, level: 1, is_caught: true }
  tab = open_with(Record { seed: 4, outcomes: [caught] }, address: known_link)
  expect tab.texts(css(".controls"))
    == ["Your friend's storm hasn't begun. Every stone in this one is honest."]
  tab.click("Start over")
  tab.click("Forget them")
  expect heading(tab) == "A friend's storm"
  tab.click("Watch it")
  wait_for_freeze()
  tab.press("2")
  expect heading(tab) == "Caught it"
  expect saved_in(tab).outcomes.is_empty() and saved_in(tab).looks_used == 0
}

test "a link to the player's own storm outlasts an example, and goes once they go back to it" {
  tab = open_with(Record { ..fresh, looks_used: 1 }, address: known_link)
  tab.click("Show an example: Falls too slowly")
  expect main_button(tab) == "Go back to your storm" and tab.address() == known_link
  tab.press("n")
  expect tab.is_visible(last_look) and tab.address() == "/"
}

test "a link may be in capitals and among other parameters, and a newcomer's watch is yet to begin" {
  set_time_limit(120s)
  tab = open_with(none, address: "/?from=chat&storm=1C943FE1349CD3EFEA31C52D2A")
  expect heading(tab) == "A friend's storm"
  tab.click("Watch it")
  wait_for_freeze()
  tab.press("2")
  expect heading(tab) == "Caught it" and main_button(tab) == "Next storm"
  tab.click("Show an example: Falls too slowly")
  expect main_button(tab) == "Begin the watch"
  expect tab.stored_keys(:local).is_empty() and tab.stored_keys(:session).is_empty()
}
