// Sending a storm to a friend, and playing one that a friend has sent.
import json
import test_tabs { BrowserTab, css, role, wait }
import ./helpers {
  after_answers, all_caught, clock_of, copy_link, fresh, heading, last_look, link_to_next,
  next_round, open_with, saved_in, wait_for_freeze, was_copied,
}
import ./physics { position_at }
import ./pointers { press_at }
import ./record { Record }

with test_tabs

fn watch(tab: BrowserTab) {
  tab.click("Watch it")
  wait_for_freeze()
}

fn account(tab: BrowserTab) -> Text { tab.texts(css(".account")).join("") }

test "a link that's copied at the freeze uses no look, and a friend catches the same cheat" {
  set_time_limit(120s)
  tab = open_with(fresh)
  tab.click("Begin the watch")
  wait_for_freeze()
  link = copy_link(tab)
  expect link == link_to_next(fresh)
  expect saved_in(tab) == Record { ..fresh, looks_used: 1 } and tab.is_visible("Watch once more")
  tab.close()

  friend = open_with(none, address: link, browser: "friend")
  expect heading(friend) == "A friend's storm"
  watch(friend)
  expect copy_link(friend) == link
  friend.press("2")
  expect heading(friend) == "Caught it" and not friend.is_visible(was_copied)
  expect account(friend).contains("wrong angle, by 47°. That put it 5.5 stone widths")
  expect friend.is_visible("This was a friend's storm, at level 1, and isn't counted.")
  expect friend.texts(css(".senses li small")) == List.filled(4, "Level 1 · not met yet")
}

test "a link from the verdict has the level that was played, and a friend can pass it on" {
  set_time_limit(120s)
  tab = open_with(fresh)
  for number in [2, 1] {
    tab.press("n")
    wait_for_freeze()
    tab.press("{number}")
  }

  expect tab.is_visible("This kind goes back to level 2, where it's bolder.")
  (before, told) = (saved_in(tab), account(tab))
  var link = copy_link(tab)
  expect saved_in(tab) == before and told.contains("3.5 stone widths")
  tab.close()

  // A first look's pick is too soon until just after 3.25 seconds.
  dealt = next_round(after_answers(["", "C", "", ""]))
  expect dealt.violation.start == 390
  early = open_with(none, address: link, browser: "friend")
  early.click("Watch it")
  wait(3100ms)
  press_at(early, :in_scene(position_at(dealt.false_flight(), clock_of(early))))
  expect heading(early) == "Too soon"
  early.close()

  for browser in ["friend", "third"] {
    friend = open_with(none, address: link, browser: browser)
    watch(friend)
    friend.press("9")
    expect heading(friend) == "Caught it" and account(friend) == told
    expect friend.is_visible("This was a friend's storm, at level 3, and isn't counted.")
    link = copy_link(friend)
    friend.close()
  }
}

test "a friend's storm keeps its level, and doesn't end a watch that has one storm to go" {
  set_time_limit(120s)
  tab = open_with(after_answers(all_caught, storms: 24))
  tab.click("Next storm")
  wait_for_freeze()
  link = copy_link(tab)
  tab.close()

  own = after_answers(all_caught, seed: 4, storms: 11)
  friend = open_with(own, address: link, browser: "friend")
  watch(friend)
  friend.press("1")
  expect heading(friend) == "Caught it" and account(friend).contains("It fell too slowly")
  expect friend.is_visible("This was a friend's storm, at level 10, and isn't counted.")
  expect saved_in(friend) == own and friend.is_visible("Next storm")
  expect not friend.is_visible("See your reading")
  expect not friend.is_visible(role(:button, "Your reading"))
}

test "a friend's storm can be too soon or take a second look, and each opening plays it afresh" {
  set_time_limit(120s)
  tab = open_with(none, address: link_to_next(fresh))
  expect heading(tab) == "A friend's storm" and tab.is_focused("Watch it")
  tab.click("Watch it")
  wait(1500ms)
  press_at(tab, :in_scene(position_at(next_round(fresh).false_flight(), clock_of(tab))))
  expect heading(tab) == "Too soon"
  wait(2s)
  expect tab.value("Moment in the replay") != "0"

  tab.visit(link_to_next(fresh))
  tab.click("Watch it")
  wait_for_freeze()
  expect tab.count(css(".remark")) == 0
  tab.click("Watch once more")
  expect tab.is_visible(last_look)
  wait_for_freeze()
  expect not tab.is_visible("Watch once more")
  tab.press("r")
  tab.press("2")
  expect heading(tab) == "Caught it" and tab.is_visible("It took a second look.")
  expect tab.stored_keys(:local).is_empty() and tab.stored_keys(:session).is_empty()
}

test "a friend's storm leaves the record alone, and then the player's own watch goes on" {
  set_time_limit(120s)
  own = Record { seed: 4, looks_used: 1 }
  tab = open_with(own, address: link_to_next(after_answers(["", "C", "", ""])))
  tab.press("n")
  wait_for_freeze()
  tab.click("Watch once more")
  wait_for_freeze()
  tab.press("1")
  expect heading(tab) == "It got away"
  expect tab.is_visible("This was a friend's storm, at level 3, and isn't counted.")
  expect tab.stored(:local, "record") == json.encode(own)

  // On a small phone this button is far down, and the address changes as the stage is scrolled to.
  tab.resize(320, 480)
  tab.click("Next storm")
  expect tab.is_visible(last_look)
  wait_for_freeze()
  tab.press("9")
  expect heading(tab) == "Caught it" and tab.has_text(css(".account"), "It fell too slowly")
  tab.reload()
  expect heading(tab) == "One stone will cheat" and tab.address() == "/"
}

test "a friend's storm says that a record is unreadable, and doesn't save over it" {
  tab = open_with(none)
  tab.store(:local, "record", "torn")
  tab.visit(link_to_next(fresh))
  expect tab.is_visible("Your saved record couldn't be read, so play starts afresh.")
  tab.click("Watch it")
  wait_for_freeze()
  tab.press("2")
  expect heading(tab) == "Caught it" and tab.stored(:local, "record") == "torn"
}

test "a friend's storm and the player's own, in two tabs at once, leave each other alone" {
  set_time_limit(120s)
  own = open_with(Record { seed: 4 })
  friends = open_with(none, address: link_to_next(fresh))
  friends.click("Watch it")
  own.click("Begin the watch")
  wait_for_freeze()
  own.press("9")
  answered = saved_in(own)
  friends.click("Watch once more")
  wait_for_freeze()
  friends.press("2")
  expect heading(friends) == "Caught it" and saved_in(own) == answered
  expect answered.outcomes.map(it => it.is_caught and not it.is_second_look) == [true]
}
