import ./level { Level }
import ./storm { staged }
import ./vector { Vector }
import ./violation { Start, Trick, Violation }

// The staged stone is let go at tick 100, and steps onto the ice from tick 220.
fn account_of(trick: Trick, start: Start, level: Level) -> Text {
  account(Round.judged(staged(300.0, 100.0), 0, Violation { trick, start }, level))
}

test "each kind of cheat is described in figures that can be worked out by hand" {
  // 0.42 of 286.6 a second, for 47 ticks, is 47.1, and a stone is 18 wide.
  expect account_of(:boost(1.42), 220, 4)
    == "It rebounded too high, leaving the ice 42% too fast. That put it 2.6 stone widths from where it should have been."
  expect account_of(:twist(-0.13), 220, 9)
    == "It left the ice at the wrong angle, by 7°. That put it 0.8 stone widths from where it should have been."

  // After 113 ticks it has fallen 230.6 of the 261 to the ice.
  expect account_of(:turn(Vector { y: -1.0 }), 212, 4)
    == "It turned before contact, 1.7 stone widths short of the ice. That put it 2.6 stone widths from where it should have been."

  // After 86 ticks it should be falling at 372.7, and 0.3 seconds of this lift take away 57.
  expect account_of(:lift(190.0), 150, 9)
    == "It fell too slowly for a moment, and lost 15% of its falling speed. That put it 0.8 stone widths from where it should have been."
}
