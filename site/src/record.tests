import json
import ./helpers { after_answers, all_caught, all_missed }

test "each kind's level follows a plain staircase" (seed: u32, answers: List<(Bool, Bool)>) {
  var record = Record { seed }, levels = [1, 1, 1, 1], strides = [2, 2, 2, 2]
  for (is_caught, is_second_look) in answers + answers + answers {
    ticket = record.next_ticket()
    kind = Int(ticket.kind)
    expect ticket.level == levels[kind]
    expect record.add(ticket, is_caught, is_second_look: is_second_look)
    if not is_caught { strides[kind] = 1 }
    levels[kind] = if is_caught {
      min(levels[kind] + (if is_second_look { 1 } else { strides[kind] }), 10)
    } else {
      max(levels[kind] - 1, 1)
    }
  }
}

test "a perfect player climbs to the top level and stays there" {
  falls = after_answers(all_caught, seed: 5, storms: 36).outcomes
    .filter(outcome => outcome.kind == :slow_fall)
  expect falls.map(outcome => Int(outcome.level)) == [1, 3, 5, 7, 9, 10, 10, 10, 10]
}

test "every watch has each kind three times" (seed: u32) {
  record = after_answers(all_missed, seed: seed, storms: 24)
  for kind in Kind.all {
    expect record.watch_of(0).count(outcome => outcome.kind == kind) == 3
    expect record.watch_of(23).count(outcome => outcome.kind == kind) == 3
  }
}

test "each watch has its own order, and each storm its own seed" {
  expect kinds_in_watch(5, 0) != kinds_in_watch(5, 1)
  seeds = List.filled_by(
    30,
    n => after_answers(all_caught, seed: 5, storms: n).next_ticket().round_seed(),
  )
  expect Set.of(seeds).size == 30
}

test "a storm counts once, and not at all after starting over" {
  var record = Record { seed: 1 }, restarted = Record { seed: 2 }
  ticket = record.next_ticket()
  expect record.add(ticket, false)
  expect not record.add(ticket, true) and record.outcomes.size == 1
  expect not restarted.add(ticket, true)
}

test "a watch that's under way isn't among the whole ones" {
  record = after_answers(all_caught, seed: 3, storms: 17)
  expect record.whole_watches().size == 12
  expect record.watch_of(11).size == 12 and record.watch_of(12).size == 5
  expect record.watch_of(40).is_empty()
}

test "a saved record reads back, unless it has a level that doesn't exist" {
  record = after_answers(["", "", "M", "CC"], seed: 9, storms: 3)
  expect json.try_decode<Record>(json.encode(record)) == record
  expect json.try_decode<Record>(json.encode(record).replace(`"level":1`, `"level":11`)) is none
}

expect json.try_decode<Record>(`{"seed":11,"outcomes":[]}`) == Record { seed: 11, looks_used: 0 }

test "an older record's catches are first looks', so it keeps its levels and its next storm" {
  angle = `{"kind":"wrong_angle","level":1,"is_caught":true}`
  older = json.decode<Record>(`{"seed":11,"looks_used":2,"outcomes":[` + angle + "]}")
  expect not older.outcomes[0].is_second_look
  expect older.next_ticket() == Ticket { seed: 11, number: 1, kind: :wrong_angle, level: 3 }
}
