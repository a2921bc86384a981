import ./record { Looks }

// With this seed the fifth storm leaves at a wrong angle, which was last caught at level 3. That's
// neither its first storm nor the record's last.
const under_way = Record {
  seed: 3,
  outcomes: [
    Outcome { kind: :wrong_angle, level: 1, is_caught: true },
    Outcome { kind: :wrong_angle, level: 3, is_caught: true },
    Outcome { kind: :slow_fall, level: 1, is_caught: false },
    Outcome { kind: :early_turn, level: 1, is_caught: true },
  ],
}

const fifth = Ticket { seed: 3, number: 4, kind: :wrong_angle, level: 5 }

const freeze = 780.0

test "a storm is dealt at its kind's level, and the record and the verdict agree on each pick" {
  var begun = copy under_way
  hunt = Hunt.next(edit begun)
  is_second_look = each(false, true)
  played = if is_second_look {
    hunt.second_look(edit begun) else panic("a storm has two looks")
  } else {
    hunt
  }

  expect hunt.round.violation.kind() == :wrong_angle and hunt.round.level == 5
  for pick in 0..9 {
    var history = copy begun
    review = played.answer(pick, freeze, edit history)
    is_caught = pick == hunt.round.culprit
    expect review.is_catch() == is_caught
    expect history.outcomes[4..]
      == [Outcome { kind: :wrong_angle, level: 5, is_caught, is_second_look }]
    next_level = if not is_caught { 4 } else if is_second_look { 6 } else { 7 }
    expect review.answer?.effect == :counted(fifth, Level(next_level))
  }
}

test "until the cheating begins every pick is too soon, unless both looks are used" {
  looks_used = each(1, 2)
  var begun = copy under_way
  hunt = Hunt.next(edit begun)
  begun.looks_used = Looks(looks_used)
  start = F64(hunt.round.violation.start)
  for (clock, is_early) in [(0.0, true), (start - 0.5, true), (start, true), (start + 0.5, false)] {
    for pick in 0..9 {
      var history = copy begun
      answer = hunt.answer(pick, clock, edit history).answer else panic("it was answered")
      expect (answer.ruling, answer.effect)
        == if is_early and looks_used == 1 {
          (:too_soon, :counted(fifth, 4))
        } else if pick != hunt.round.culprit {
          (:got_away, :counted(fifth, 4))
        } else {
          (:caught, :counted(fifth, if looks_used == 1 { 7 } else { 6 }))
        }

      expect history.outcomes[4].is_caught == (answer.ruling == :caught)
    }
  }
}

test "a second answer to a storm gets its own verdict, but isn't counted" {
  var history = copy under_way
  hunt = Hunt.next(edit history)
  _ = hunt.answer((hunt.round.culprit + 1) % 9, freeze, edit history)
  late = hunt.answer(hunt.round.culprit, freeze, edit history)
  expect late.is_catch() and late.answer?.effect == :overtaken(fifth)
  expect history.outcomes[4..].map(outcome => outcome.is_caught) == [false]
}

test "a tab that's been left behind goes by its own storm's looks, and not the next one's" {
  var history = copy under_way
  first = Hunt.next(edit history)
  last = Hunt.next(edit history)
  _ = last.answer(0, freeze, edit history)
  expect first.answer(0, freeze, edit history).answer?.is_second_look == true

  var restarted = Record { seed: 4, looks_used: 2 }
  expect first.answer(0, freeze, edit restarted).answer?.is_second_look == false
  restarted.looks_used = 1
  expect last.answer(0, freeze, edit restarted).answer?.is_second_look == true
}

test "an example is never a catch" { expect not Review.example(1, :slow_fall).is_catch() }

test "a storm's code deals that very storm to a friend, whatever their own levels" {
  var history = copy under_way
  sent = Hunt.next(edit history)
  recipe = Recipe.from_code(sent.recipe.code()) else panic("a code reads back")
  received = Hunt.from_link(recipe, Record { seed: 4 }) else panic("it's a friend's")
  expect received.round == sent.round and received.round.level == 5
}

const friends = Recipe { seed: 7, kind: :wrong_angle, level: 3 }

test "a friend's storm has two looks of its own, and leaves the record as it was" {
  before = Record { ..under_way, looks_used: Looks(each(0, 1, 2)) }
  var history = copy before
  first = Hunt.from_link(friends, history) else panic("it's a friend's")
  expect first.has_second_look(history)
  last = first.second_look(edit history) else panic("a storm has two looks")
  expect not last.has_second_look(history) and last.second_look(edit history) is none

  (cheat, honest) = (first.round.culprit, StoneIndex((first.round.culprit + 1) % 9))
  expect first.answer(cheat, 0.0, edit history).answer?.ruling == :too_soon
  expect first.answer(honest, freeze, edit history).answer?.ruling == :got_away
  for (hunt, clock, is_second_look) in [(first, freeze, false), (last, 0.0, true)] {
    answer = hunt.answer(cheat, clock, edit history).answer else panic("it was answered")
    expect answer.ruling == :caught and answer.is_second_look == is_second_look
    expect answer.effect == :friends
  }

  expect history == before
}

test "a link to the player's own storm is a friend's only once they've answered it" {
  var history = copy under_way
  own = Hunt.next(edit history)
  expect Hunt.from_link(own.recipe, history) is none
  _ = own.answer(0, freeze, edit history)
  expect Hunt.from_link(own.recipe, history)?.round == own.round
}
