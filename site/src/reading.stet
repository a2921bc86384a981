// What the finished watches say about the player.
import fields
import ./level
import ./record { Outcome, keenest, level_held }
import ./violation { Kind }
import ./words

// `subtlest` is the highest level at which the kind was caught.
pub data Row { kind: Kind, level: Int, caught: Int, seen: Int, subtlest: Int? }
pub Row is fields.Fields

// A row for each kind, from the keenest sense to the dullest.
pub fn rows(outcomes: [Outcome]) -> List<Row> {
  Kind.all.map(kind => row_for(outcomes, kind)).sorted_by(row => -row.level)
}

fn row_for(outcomes: [Outcome], kind: Kind) -> Row {
  seen = outcomes.filter(outcome => outcome.kind == kind)
  caught = seen.filter(outcome => outcome.is_caught)
  Row {
    kind,
    level: level_held(outcomes, kind),
    caught: caught.size,
    seen: seen.size,
    subtlest: caught.map(outcome => Int(outcome.level)).max(),
  }
}

pub fn Row.subtlest_text(self) -> Text {
  highest = @subtlest else return "None yet"
  "About {words.in_stones(level.usual_gap(level.Level(highest)))}"
}

table noun(kind: Kind) -> Str {
  :high_bounce => "a high rebound"
  :wrong_angle => "a wrong angle"
  :early_turn  => "an early turn"
  :slow_fall   => "a slow fall"
}

pub fn headline(outcomes: [Outcome]) -> Text {
  if not outcomes.any(outcome => outcome.is_caught) { return "The hail has kept its secrets" }
  match keenest(outcomes).map(noun)[..] {
    [only] => "You feel {only} most keenly"
    [first, second] => "You feel {first} and {second} most keenly"
    [first, second, third] => "You feel {first}, {second} and {third} most keenly"
    else => "You feel all four cheats alike"
  }
}

// The reading as text to send to a friend.
pub fn to_share(outcomes: [Outcome]) -> Text {
  lines = rows(outcomes).map(row => {
    "{"▰".repeat(row.level)}{"▱".repeat(level.top_level - row.level)} {words.title(row.kind)}"
  })

  caught = outcomes.count(outcome => outcome.is_caught)
  "The Impossible Hailstone: I caught {caught} of {outcomes.size}.\n{lines.join("\n")}"
}
