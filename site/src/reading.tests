import ./level { Level }

fn caught(kind: Kind, at: Level) -> Outcome { Outcome { kind, level: at, is_caught: true } }

test "the headline names the keenest sense, and every one that ties with it" {
  (bounce, angle) = (caught(:high_bounce, 1), caught(:wrong_angle, 1))
  (turn, fall) = (caught(:early_turn, 1), caught(:slow_fall, 1))
  expect headline([bounce, caught(:slow_fall, 3)]) == "You feel a slow fall most keenly"
  expect headline([turn, bounce]) == "You feel a high rebound and an early turn most keenly"
  expect headline([angle, turn, fall])
    == "You feel a wrong angle, an early turn and a slow fall most keenly"
  expect headline([bounce, angle, turn, fall]) == "You feel all four cheats alike"
}

test "nobody is told of a keen sense before they've caught anything" {
  expect headline([]) == "The hail has kept its secrets"
  expect headline([Outcome { kind: :slow_fall, level: 1, is_caught: false }])
    == "The hail has kept its secrets"
}
