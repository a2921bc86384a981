import test_tabs { BrowserTab, css, role, wait }
import ../helpers {
  Refusing, after_answers, all_caught, clock_of, fresh, heading, link_to_next, next_round,
  open_with, saved_in, wait_for_freeze,
}
import ../physics { position_at }
import ../pointers { press_at }
import ../record { Record }

with test_tabs

const was_copied = "The link was copied."

// The link is a whole one, but a test's tab is given just what follows the host.
fn copy_link(tab: BrowserTab) -> Text {
  tab.click("Copy link")
  expect tab.is_visible(was_copied)
  whole = tab.copied()?.strip_prefix("https://") else panic("a whole link was copied")
  "/{whole.cut('/').1 else panic("it has a path")}"
}

fn watch(tab: BrowserTab) {
  tab.click("Watch it")
  wait_for_freeze()
}

fn account(tab: BrowserTab) -> Text { tab.texts(css(".account")).join("") }

test "a link that's copied at the freeze uses no look, and a friend catches the same cheat" {
  set_time_limit(120s)
  tab = open_with(fresh)
  tab.click("Begin the watch")
  wait_for_freeze()
  link = copy_link(tab)
  expect link == link_to_next(fresh)
  expect saved_in(tab) == Record { ..fresh, looks_used: 1 } and tab.is_visible("Watch once more")
  tab.close()

  friend = open_with(none, address: link, browser: "friend")
  expect heading(friend) == "A friend's storm"
  watch(friend)
  expect copy_link(friend) == link
  friend.press("2")
  expect heading(friend) == "Caught it" and not friend.is_visible(was_copied)
  expect account(friend).contains("wrong angle, by 47°. That put it 5.5 stone widths")
  expect friend.is_visible("This was a friend's storm, at level 1, and isn't counted.")
  expect friend.texts(css(".senses li small")) == List.filled(4, "Level 1 · not met yet")
}

test "a link from the verdict has the level that was played, and a friend can pass it on" {
  set_time_limit(120s)
  tab = open_with(fresh)
  for number in [2, 1] {
    tab.press("n")
    wait_for_freeze()
    tab.press("{number}")
  }

  expect tab.is_visible("This kind goes back to level 2, where it's bolder.")
  (before, told) = (saved_in(tab), account(tab))
  var link = copy_link(tab)
  expect saved_in(tab) == before and told.contains("3.5 stone widths")
  tab.close()

  // A first look's pick is too soon until just after 3.25 seconds.
  dealt = next_round(after_answers(["", "C", "", ""]))
  expect dealt.violation.start == 390
  early = open_with(none, address: link, browser: "friend")
  early.click("Watch it")
  wait(3100ms)
  press_at(early, :in_scene(position_at(dealt.false_flight(), clock_of(early))))
  expect heading(early) == "Too soon"
  early.close()

  for browser in ["friend", "third"] {
    friend = open_with(none, address: link, browser: browser)
    watch(friend)
    friend.press("9")
    expect heading(friend) == "Caught it" and account(friend) == told
    expect friend.is_visible("This was a friend's storm, at level 3, and isn't counted.")
    link = copy_link(friend)
    friend.close()
  }
}

test "a friend's storm keeps its level, and doesn't end a watch that has one storm to go" {
  set_time_limit(120s)
  tab = open_with(after_answers(all_caught, storms: 24))
  tab.click("Next storm")
  wait_for_freeze()
  link = copy_link(tab)
  tab.close()

  own = after_answers(all_caught, seed: 4, storms: 11)
  friend = open_with(own, address: link, browser: "friend")
  watch(friend)
  friend.press("1")
  expect heading(friend) == "Caught it" and account(friend).contains("It fell too slowly")
  expect friend.is_visible("This was a friend's storm, at level 10, and isn't counted.")
  expect saved_in(friend) == own and friend.is_visible("Next storm")
  expect not friend.is_visible("See your reading")
  expect not friend.is_visible(role(:button, "Your reading"))
}

test "the verdict says that a kind stays where it is, at the lowest level and at the highest" {
  set_time_limit(120s)
  (catches, verdict, consequence) = each(
    (0, "It got away", "This kind stays at level 1."),
    (24, "Caught it", "This kind stays at level 10, the subtlest there is."),
  )
  tab = open_with(after_answers(all_caught, storms: catches))
  tab.press("n")
  wait_for_freeze()
  tab.press("1")
  expect heading(tab) == verdict and tab.is_visible(consequence)
}

test "there's no link to copy on the first screen, for an example or while the hail falls" {
  set_time_limit(120s)
  tab = open_with(fresh)
  expect not tab.is_visible("Copy link")
  tab.click("Show an example: Falls too slowly")
  expect not tab.is_visible("Copy link")
  tab.click("Begin the watch")
  wait(6s)
  expect not tab.is_visible("Copy link")
  wait(700ms)
  _ = copy_link(tab)
  tab.click("Watch once more")
  expect not tab.is_visible("Copy link") and not tab.is_visible(was_copied)
}

test "if the browser refuses to copy, the page says so" with Copier = Refusing {} {
  tab = open_with(Record { ..fresh, looks_used: 2 })
  tab.press("n")
  for _ in ["at the freeze", "beside the verdict"] {
    tab.click("Copy link")
    expect tab.is_visible("This browser wouldn't copy the link.") and not tab.is_visible(was_copied)
    tab.press("2")
  }
}

// The button and its answer are in the window, and clear of the stage and of the card's words.
fn expect_room_to_copy(tab: BrowserTab, across: Int, down: Int) {
  _ = copy_link(tab)
  expect tab.bounding_box(css("header")).y == 0.0
  for box in [tab.bounding_box("Copy link"), tab.bounding_box(css(".prompt footer small"))] {
    expect box.x + box.width <= F64(across) and box.y + box.height <= F64(down)
    expect not tab.bounding_boxes(css("#stage, .prompt p")).any(other => other.overlaps(box))
  }
}

test "the link can be copied without scrolling, and the longest verdict doesn't move the buttons" {
  set_time_limit(120s)
  (across, down) = each((390, 660), (1280, 800))
  sent = after_answers(all_caught, storms: 24)
  tab = open_with(none, address: link_to_next(sent))
  tab.resize(across, down)
  top = tab.bounding_box("Watch it").y
  watch(tab)
  expect_room_to_copy(tab, across, down)
  tab.click("Watch once more")
  wait_for_freeze()
  tab.press("1")
  expect tab.is_visible("It took a second look.")
  expect_room_to_copy(tab, across, down)
  expect tab.bounding_box("Next storm").y == top
}

test "both buttons fit the card on the narrowest screens" {
  set_time_limit(120s)
  tab = open_with(fresh)
  tab.press("n")
  wait_for_freeze()
  for (across, down, card) in [(320, 480, 296.0), (640, 320, 288.0), (844, 340, 288.0)] {
    tab.resize(across, down)
    expect tab.bounding_box(css(".prompt")).width == card
    expect not tab.overflows_horizontally(css("html"))
  }
}
