import ./helpers { after_answers }

fn all_earned(history: Record) -> List<Int> { Kind.all.map(kind => earned(history, kind)) }

test "each answer earns the level that it leaves its kind at" {
  expect all_earned(after_answers(["CCC", "CMC", "MCC", "MMM"])) == [15, 8, 6, 3]
  expect all_earned(after_answers(["CCCCCM", "MCCMCM", "MMMMMM", "CCCCCC"])) == [43, 13, 6, 44]
  expect all_earned(after_answers(["SSS", "SCC", "CSC", "CCS"])) == [9, 12, 13, 14]
}

test "an unfinished watch adds nothing" (answers: [Bool; 11]) {
  var history = after_answers(["CCC", "CMC", "MCC", "MMM"])
  for is_caught in answers {
    _ = history.add(history.next_ticket(), is_caught)
    expect all_earned(history) == [15, 8, 6, 3] and counted(history).size == 12
  }

  expect all_earned(after_answers(["C", "CCC", "", "M"])) == [0, 0, 0, 0]
}

test "a watch that has dropped out still shapes the levels" {
  all_caught = "C".repeat(27)
  history = after_answers(["MMM" + "C".repeat(24), all_caught, all_caught, all_caught])
  expect all_earned(history) == [204, 239, 239, 239]
}

test "the points are those of a plain score sheet, after any number of storms" (
  seed: u32,
  answers: [(Bool, Bool); 13],
  storms: u8,
) {
  var history = Record { seed }, levels = [1, 1, 1, 1], strides = [2, 2, 2, 2]
  var sheet = List<List<Int>>(), this_watch: List<Int> = [0, 0, 0, 0]
  for storm in 1..=Int(storms) {
    (is_caught, is_second_look) = answers[storm % 13]
    ticket = history.next_ticket()
    _ = history.add(ticket, is_caught, is_second_look: is_second_look)

    kind = Int(ticket.kind)
    if not is_caught { strides[kind] = 1 }
    change = if not is_caught { -1 } else if is_second_look { 1 } else { strides[kind] }
    levels[kind] = (levels[kind] + change).clamp(1, 10)
    this_watch[kind] += levels[kind]
    if storm % 12 == 0 { sheet.push(replace(edit this_watch, [0, 0, 0, 0])) }
    if sheet.size == 9 { _ = sheet.remove(0) }
  }

  expect all_earned(history) == List.filled_by(4, kind => sheet.sum(watch => watch[kind]))
}
