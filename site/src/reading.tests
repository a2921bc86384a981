import json
import ./helpers { after_answers }

fn reading_after(answers: [Text]) -> Reading { Reading.of(after_answers(answers)) }

// The figures are in the kinds' usual order, whatever the order of the rows.
fn in_order(reading: Reading) -> List<Row> { reading.rows.sorted_by(row => Int(row.kind)) }
fn scores(reading: Reading) -> List<Int> { in_order(reading).map(row => row.points) }

test "one watch gives a hunch, which eleven more answers leave as it is" (answers: [Bool; 11]) {
  var history = after_answers(["CCC", "CMC", "MCC", "MMM"])
  reading = Reading.of(history)
  expect scores(reading) == [15, 8, 6, 3]
  expect reading.headline() == "So far, a high rebound is ahead"
  expect reading.caution()
    == "This is only a hunch. It's ahead by 7 points, and a lead of 30 makes it clear."
  for is_caught in answers {
    _ = history.add(history.next_ticket(), is_caught)
    expect Reading.of(history) == reading
  }
}

test "a record from before second looks were saved reads the same, and keeps its levels" {
  history = after_answers(["CCC", "CMC", "MCC", "MMM"])
  older = json.encode(history).replace(`,"is_second_look":false`, "")
  expect not older.contains("second")
  reading = Reading.of(json.decode<Record>(older))
  expect reading == Reading.of(history) and in_order(reading).map(row => row.level) == [7, 3, 3, 1]
}

test "nobody is told of a keen sense before they average more than 2 points a storm" {
  expect Reading.of(Record { seed: 1 }).headline() == "The hail has kept its secrets"
  expect reading_after(["MMM", "MMM", "MMM", "MMM"]).headline() == "The hail has kept its secrets"
  reading = reading_after(["CMM", "MMM", "MMM", "MMM"])
  expect scores(reading) == [6, 3, 3, 3] and reading.caution() is none
  expect reading.headline() == "The hail has kept its secrets"
}

test "a hunch names every kind that ties for the most points" {
  two = reading_after(["CMC", "MMM", "MMM", "CMC"])
  expect scores(two) == [8, 3, 3, 8]
  expect two.headline() == "So far, a high rebound and a slow fall are ahead"
  expect two.caution()
    == "This is only a hunch. They're ahead by 5 points, and a lead of 30 makes it clear."

  three = reading_after(["CCS", "CCC", "CCC", "CCC"])
  expect three.headline() == "So far, a wrong angle, an early turn and a slow fall are ahead"
  expect three.caution()
    == "This is only a hunch. They're ahead by 1 point, and a lead of 30 makes it clear."
}

test "a lead of 30 is felt most keenly, and one of 29 isn't" {
  clear = reading_after(["CCCCCC", "MMCCCM", "MMMMMM", "MMMMMM"])
  expect scores(clear) == [44, 14, 6, 6] and clear.caution() is none
  expect clear.headline() == "You feel a high rebound most keenly"

  hunch = reading_after(["CCCCCC", "MCCMCC", "MMMMMM", "MMMMMM"])
  expect scores(hunch) == [44, 15, 6, 6] and hunch.finding == :hunch([:high_bounce], 29)
  expect hunch.headline() == "So far, a high rebound is ahead"
  expect not hunch.to_share().contains("most keenly")
}

test "the headline names kinds in the usual order, and the rows go by points" {
  reading = reading_after(["CCCCCM", "MCCMCM", "MMMMMM", "CCCCCC"])
  expect scores(reading) == [43, 13, 6, 44]
  expect reading.headline() == "You feel a high rebound and a slow fall most keenly"
  expect reading.rows.map(row => row.kind)
    == [Kind.slow_fall, :high_bounce, :wrong_angle, :early_turn]
}

test "a perfect player's kinds are even after seven watches, and alike after eight" {
  seven = reading_after(List.filled(4, "CCC".repeat(7)))
  expect scores(seven) == [194, 194, 194, 194] and seven.headline() == "So far, all four are even"
  expect seven.caution()
    == "This is only a hunch. No kind is ahead, and a lead of 30 makes it clear."
  expect seven.rows.map(row => row.kind) == Kind.all

  eight = reading_after(List.filled(4, "CCC".repeat(8)))
  expect scores(eight) == [224, 224, 224, 224] and eight.caution() is none
  expect eight.headline() == "You feel all four cheats alike"
}

// The first three high rebounds are missed, and every other storm is caught.
fn after_a_slow_start(watches: Int) -> Reading {
  perfect = "CCC".repeat(watches)
  reading_after(["MMM" + "CCC".repeat(watches - 1), perfect, perfect, perfect])
}

test "only the latest eight watches count" {
  nine = after_a_slow_start(9)
  expect (nine.first_watch, nine.last_watch) == (2, 9) and scores(nine) == [204, 239, 239, 239]
  expect nine.rows.all(row => row.caught == 24 and row.seen == 24)
  expect nine.headline() == "You feel a wrong angle, an early turn and a slow fall most keenly"

  ten = after_a_slow_start(10)
  expect scores(ten) == [225, 240, 240, 240] and ten.headline() == "You feel all four cheats alike"
}

test "the subtlest catch is from the watches that count" {
  missed = "MMM".repeat(9)
  row = in_order(reading_after(["CCC" + "MMM".repeat(7) + "MMC", missed, missed, missed]))[0]
  expect (row.caught, row.subtlest, row.level) == (1, 1, 2)
}
