import test_tabs { BrowserTab, css, role, wait }
import ../helpers {
  Refusing, after_answers, culprit_number, heading, main_button, next_round, open_with, uneven,
  wait_for_freeze,
}
import ../record { Record }

with test_tabs

fn column(tab: BrowserTab, number: Int) -> List<Text> {
  tab.texts(css(".report tbody tr > :nth-child({number})"))
}

test "the twelfth storm leads to the reading, and from there to the next watch" {
  saved = after_answers(uneven, seed: 4, storms: 11)
  tab = open_with(saved)
  expect not tab.is_visible(role(:button, "Your reading"))
  tab.click("Next storm")
  wait_for_freeze()
  tab.click("Stone {culprit_number(next_round(saved))}")
  expect tab.is_visible("Watch 1, storm 12 of 12")
  tab.click("See your reading")

  // That last catch was a wrong angle at level 5, which draws that kind level with early turns.
  expect tab.is_visible("So far, a wrong angle and an early turn are ahead")
  expect tab.texts(css(".caution"))
    == ["This is only a hunch. They're ahead by 9 points, and a lead of 30 makes it clear."]
  tab.click("Keep watching")
  expect not tab.is_visible(role(:dialog)) and heading(tab) == "Watch the hail"
  expect tab.is_visible("Watch 2, storm 1 of 12") and tab.is_disabled("Your reading")
}

test "the main button offers the reading for as long as the twelfth verdict is on the stage" {
  saved = after_answers(uneven, seed: 4, storms: 11)
  tab = open_with(Record { ..saved, looks_used: 2 })
  tab.press("n")
  tab.press("1")
  tab.press("n")
  expect tab.is_visible(role(:dialog, "Your reading"))
  tab.click("Close")
  expect main_button(tab) == "See your reading"
  tab.click("Show an example: Falls too slowly")
  expect main_button(tab) == "Next storm" and tab.is_visible("Watch 2, storm 1 of 12")
}

test "the reading ranks the kinds by points, and leaves out a watch that's under way" {
  tab = open_with(after_answers(uneven, seed: 4, storms: 17))
  tab.click("Your reading")
  expect tab.has_text(css(".eyebrow"), "after 1 watch")
  expect column(tab, 1)
    == ["Turns before contact", "Leaves at a wrong angle", "Rebounds too high", "Falls too slowly"]
  expect column(tab, 2) == ["7", "4", "1", "1"]
  expect column(tab, 3) == ["3 of 3", "2 of 3", "1 of 3", "0 of 3"]

  // Levels 5, 3 and 1 aim at gaps of 39.6, 62.7 and 99, and a stone is 18 wide.
  expect column(tab, 5)
    == ["About 2.2 stone widths", "About 3.5 stone widths", "About 5.5 stone widths", "None yet"]
  bounces = ".report tbody tr:nth-of-type(3)"
  expect tab.attribute(css("{bounces} .staircase polyline"), "points") == "6,41 60,33 114,37"
  expect tab.count(css("{bounces} .staircase .hit:first-of-type")) == 1
  expect tab.count(css(".staircase .hit")) == 6
}

fn reading_after(answers: [Text], width: Int = 1280, height: Int = 800) -> BrowserTab {
  tab = open_with(after_answers(answers), width: width, height: height)
  tab.click("Your reading")
  tab
}

test "the bars go by points on one scale, and the shared text says the same" {
  tab = reading_after(["CCCCCM", "MCCMCM", "MMMMMM", "CCCCCC"], width: each(1280, 390))
  expect tab.texts(css(".report h2")) == ["You feel a high rebound and a slow fall most keenly"]
  expect tab.count(css(".caution")) == 0
  expect tab.texts(css(".bars .name"))
    == ["Falls too slowly", "Rebounds too high", "Leaves at a wrong angle", "Turns before contact"]
  expect tab.texts(css(".bars strong")) == ["44", "43", "13", "6"]

  // Six storms could earn 60.
  track = tab.bounding_boxes(css(".bars .track"))[0]
  for i, bar in tab.bounding_boxes(css(".bars .bar")) {
    expect bar.x == track.x
      and bar.width.is_near(track.width * [44.0, 43.0, 13.0, 6.0][i] / 60.0, 0.1)
  }

  tab.click("Copy to share")
  expect tab.copied() == """
    The Impossible Hailstone: You feel a high rebound and a slow fall most keenly.
    I caught 14 of 24 in watches 1 and 2.
    ▰▰▰▰▰▰▰▱▱▱ Falls too slowly: 44 points
    ▰▰▰▰▰▰▰▱▱▱ Rebounds too high: 43 points
    ▰▰▱▱▱▱▱▱▱▱ Leaves at a wrong angle: 13 points
    ▰▱▱▱▱▱▱▱▱▱ Turns before contact: 6 points
    """
}

test "a lead of 29 is shown as a hunch, and nothing in it says most keenly" {
  tab = reading_after(["CCCCCC", "MCCMCC", "MMMMMM", "MMMMMM"])
  expect tab.has_text(css(".report"), "This is only a hunch. It's ahead by 29 points")
  expect not tab.has_text(css(".report"), "most keenly")
}

test "the reading says which watches count, and takes its details from those" {
  perfect = "CCC".repeat(9)
  tab = reading_after(["MMM" + "CCC".repeat(8), perfect, "S" + "C".repeat(24) + "SS", perfect])
  expect tab.has_text(css(".eyebrow"), "after 9 watches")
  expect tab.has_text(css(".scoring"), "the points from watches 2 to 9.")
  expect tab.texts(css(".bars strong")) == ["239", "239", "238", "204"]
  expect column(tab, 1)
    == ["Leaves at a wrong angle", "Falls too slowly", "Turns before contact", "Rebounds too high"]
  expect column(tab, 3) == List.filled(4, "24 of 24")
  expect column(tab, 4) == ["24", "24", "22", "24"]
  tab.click("Copy to share")
  expect tab.copied()?.contains("I caught 96 of 96 in watches 2 to 9.") == true
}

test "the headline and all four bars fit a phone without scrolling" {
  set_time_limit(120s)
  answers = each(["CCC", "CMC", "MCC", "MMM"], ["CCS", "CCC", "CCC", "CCC"])
  tab = reading_after(answers.map(it => Text(it)), width: 390, height: 660)
  for (across, down) in [(390, 660), (320, 480), (844, 340), (568, 320)] {
    tab.resize(across, down)
    wait(500ms)
    frame = tab.bounding_box(css(".report"))
    expect frame.y >= 0.0 and frame.y + frame.height <= F64(down)
    boxes = tab.bounding_boxes(css(".report h2, .bars li"))
    expect boxes.size == 5 and not tab.overflows_horizontally(css(".report"))
    for box in boxes {
      expect frame.y <= box.y and box.y + box.height <= frame.y + frame.height
    }
  }
}

test "the details' last column is never cut off" {
  set_time_limit(120s)
  tab = reading_after(List.filled(4, "CCC".repeat(8)))
  for across in 320..=1000 by 20 {
    tab.resize(across, 800)
    text = tab.bounding_box(css(".scoring"))
    for box in tab.bounding_boxes(css(".staircase")) {
      expect box.x + box.width <= text.x + text.width + 1.0
    }
  }
}

test "the reading can be copied, and closed" {
  tab = open_with(after_answers(uneven, seed: 4, storms: 12))
  tab.click("Your reading")
  tab.click("Copy to share")
  expect tab.copied() == """
    The Impossible Hailstone: So far, an early turn is ahead.
    This is only a hunch. It's ahead by 3 points, and a lead of 30 makes it clear.
    I caught 6 of 12 in watch 1.
    ▰▰▰▰▰▱▱▱▱▱ Turns before contact: 15 points
    ▰▰▰▰▱▱▱▱▱▱ Leaves at a wrong angle: 12 points
    ▰▰▱▱▱▱▱▱▱▱ Rebounds too high: 6 points
    ▰▱▱▱▱▱▱▱▱▱ Falls too slowly: 3 points
    """
  tab.click("Close")
  expect not tab.is_visible(role(:dialog))
}

test "if the browser refuses to copy the reading, the page says so" with Copier = Refusing {} {
  tab = open_with(after_answers(uneven, seed: 4, storms: 12))
  tab.click("Your reading")
  tab.click("Copy to share")
  expect tab.is_visible("This browser wouldn't copy it.")
  expect not tab.is_visible("Your reading is on the clipboard.")
}
