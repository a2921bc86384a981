import json
import test_tabs { BrowserTab, css, wait }
import ../helpers {
  Refusing, after_answers, all_caught, copy_link, fresh, heading, link_to_next, open_with,
  wait_for_freeze, was_copied,
}
import ../pointers { press_cheat }
import ../record { Record }

with test_tabs

test "the verdict says that a kind stays where it is, at the lowest level and at the highest" {
  set_time_limit(120s)
  (catches, verdict, consequence) = each(
    (0, "It got away", "This kind stays at level 1."),
    (24, "Caught it", "This kind stays at level 10, the subtlest there is."),
  )
  tab = open_with(after_answers(all_caught, storms: catches))
  tab.press("n")
  wait_for_freeze()
  tab.press("1")
  expect heading(tab) == verdict and tab.is_visible(consequence)
}

test "there's no link to copy on the first screen, for an example or while the hail falls" {
  set_time_limit(120s)
  tab = open_with(fresh)
  expect not tab.is_visible("Copy link")
  tab.click("Show an example: Falls too slowly")
  expect not tab.is_visible("Copy link")
  tab.click("Begin the watch")
  wait(6s)
  expect not tab.is_visible("Copy link")
  wait(700ms)
  _ = copy_link(tab)
  tab.click("Watch once more")
  expect not tab.is_visible("Copy link") and not tab.is_visible(was_copied)
}

test "if the browser refuses to copy, the page says so" with Copier = Refusing {} {
  tab = open_with(Record { ..fresh, looks_used: 2 })
  tab.press("n")
  for _ in ["at the freeze", "beside the verdict"] {
    tab.click("Copy link")
    expect tab.is_visible("This browser wouldn't copy the link.") and not tab.is_visible(was_copied)
    tab.press("2")
  }
}

// The button and its answer are in the window, and clear of the stage and of the card's words.
fn expect_room_to_copy(tab: BrowserTab, across: Int, down: Int) {
  _ = copy_link(tab)
  expect tab.bounding_box(css("header")).y == 0.0
  for box in [tab.bounding_box("Copy link"), tab.bounding_box(css(".prompt footer small"))] {
    expect box.x + box.width <= F64(across) and box.y + box.height <= F64(down)
    expect not tab.bounding_boxes(css("#stage, .prompt p")).any(other => other.overlaps(box))
  }
}

test "the link can be copied without scrolling, and the longest verdict doesn't move the buttons" {
  set_time_limit(120s)
  (across, down) = each((390, 660), (1280, 800))
  sent = after_answers(all_caught, storms: 24)
  tab = open_with(none, address: link_to_next(sent))
  tab.resize(across, down)
  top = tab.bounding_box("Watch it").y
  tab.click("Watch it")
  wait_for_freeze()
  expect_room_to_copy(tab, across, down)
  tab.click("Watch once more")
  wait_for_freeze()
  tab.press("1")
  expect tab.is_visible("It took a second look.")
  expect_room_to_copy(tab, across, down)
  expect tab.bounding_box("Next storm").y == top
}

test "both buttons fit the card on the narrowest screens" {
  set_time_limit(120s)
  tab = open_with(fresh)
  tab.press("n")
  wait_for_freeze()
  for (across, down, card) in [(320, 480, 296.0), (640, 320, 288.0), (844, 340, 288.0)] {
    tab.resize(across, down)
    expect tab.bounding_box(css(".prompt")).width == card
    expect not tab.overflows_horizontally(css("html"))
  }
}

test "the main button stays in its place, from the first screen to the longest verdicts" {
  set_time_limit(120s)
  (across, down) = each((1280, 800), (390, 660))
  tab = open_with(fresh, width: across, height: down)
  height = tab.bounding_box(css(".prompt")).height
  tab.press("n")
  wait(1500ms)
  press_cheat(tab)
  expect heading(tab) == "Too soon" and tab.bounding_box(css(".prompt")).height == height

  tab.store(:local, "record", json.encode(Record { ..fresh, looks_used: 2 }))
  tab.press("n")
  tab.press("2")
  expect heading(tab) == "Caught it" and tab.bounding_box(css(".prompt")).height == height
}
