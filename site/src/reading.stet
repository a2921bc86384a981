// What the finished watches say about the player.
import fields
import ./finding { Finding, clear_lead }
import ./level
import ./points
import ./record { Outcome, Record, level_held, storms_a_watch }
import ./violation { Kind }
import ./words

// `subtlest` is the highest level at which the kind was caught.
pub data Row {
  kind: Kind,
  points: Int,
  level: Int,
  caught: Int,
  caught_on_first_look: Int,
  seen: Int,
  subtlest: Int?,
}

pub Row is fields.Fields

// Watches count from 1. `outcomes` are the answers in those that count.
pub type Reading {
  pub readonly first_watch: Int,
  pub readonly last_watch: Int,
  pub readonly outcomes: List<Outcome>,
  pub readonly rows: List<Row>,
  pub readonly finding: Finding,
}

pub fn Reading.of(history: Record) -> Reading {
  // The finding is made from the record's own points, and so are the rows.
  spec watches = history.outcomes.size / 12
  claim result.last_watch == watches and result.first_watch == max(watches - 7, 1)
  claim result.finding
    == finding.judge(Kind.all.map(kind => points.earned(history, kind)), min(watches, 8))
  claim result.rows.size == 4 and every kind: Kind { result.rows.any(row => row.kind == kind) }
  claim every row in result.rows { row.points == points.earned(history, row.kind) }

  // The most points come first, and ties are in the usual order.
  claim every at in 1..4 {
    (above, below) = (result.rows[at - 1], result.rows[at])
    above.points > below.points
      or (above.points == below.points and Int(above.kind) < Int(below.kind))
  }

  outcomes = points.counted(history)
  (last_watch, counted) = (history.outcomes.size / storms_a_watch, outcomes.size / storms_a_watch)
  rows = Kind.all.map(kind => row_for(history, kind))
  Reading {
    first_watch: last_watch - counted + 1,
    last_watch,
    outcomes,
    rows: rows.sorted_by(row => (-row.points, Int(row.kind))),
    finding: finding.judge(rows.map(row => row.points), counted),
  }
}

fn row_for(history: Record, kind: Kind) -> Row {
  seen = points.counted(history).filter(outcome => outcome.kind == kind)
  caught = seen.filter(outcome => outcome.is_caught)
  Row {
    kind,
    points: points.earned(history, kind),
    level: level_held(history.whole_watches(), kind),
    caught: caught.size,
    caught_on_first_look: caught.count(outcome => not outcome.is_second_look),
    seen: seen.size,
    subtlest: caught.map(outcome => Int(outcome.level)).max(),
  }
}

// How much of its bar a row fills. A full one would take the top level at every storm.
pub fn Reading.fraction(self, row: Row) -> F64 {
  most_seen = @rows.map(it => it.seen).max() else panic("there are four rows")
  if most_seen == 0 { 0.0 } else { F64(row.points) / F64(level.top_level * most_seen) }
}

pub fn Reading.watches_text(self) -> Text {
  match @last_watch - @first_watch {
    0 => "watch {@last_watch}"
    1 => "watches {@first_watch} and {@last_watch}"
    else => "watches {@first_watch} to {@last_watch}"
  }
}

pub fn Row.subtlest_text(self) -> Text {
  highest = @subtlest else return "None yet"
  "About {words.in_stones(level.usual_gap(level.Level(highest)))}"
}

table noun(kind: Kind) -> Str {
  :high_bounce => "a high rebound"
  :wrong_angle => "a wrong angle"
  :early_turn  => "an early turn"
  :slow_fall   => "a slow fall"
}

fn listed(kinds: [Kind]) -> Text {
  nouns = kinds.map(noun)
  if nouns.size < 2 { return nouns.join("") }
  "{nouns[..nouns.size - 1].join(", ")} and {nouns[nouns.size - 1]}"
}

pub fn Reading.headline(self) -> Text {
  claim result.ends_with("most keenly") == (@finding is :clear(_))

  match @finding {
    :clear(keenest) => "You feel {listed(keenest)} most keenly"
    :secrets => "The hail has kept its secrets"
    :alike => "You feel all four cheats alike"
    :hunch(_, 0) => "So far, all four are even"
    :hunch(ahead, _) => "So far, {listed(ahead)} {if ahead.size == 1 { "is" } else { "are" }} ahead"
  }
}

// What goes under the headline of a hunch.
pub fn Reading.caution(self) -> Text? {
  :hunch(ahead, lead) = @finding else return none
  standing = if lead == 0 {
    "No kind is ahead"
  } else {
    "{if ahead.size == 1 { "It's" } else { "They're" }} ahead by {lead.with_noun("point", "points")}"
  }

  "This is only a hunch. {standing}, and a lead of {clear_lead} makes it clear."
}

// A bar in shared text is this many characters long.
const blocks = 10

// The reading as text to send to a friend.
pub fn Reading.to_share(self) -> Text {
  var lines: List<Text> = ["The Impossible Hailstone: {@headline()}."]
  if @caution() is some(caution) { lines.push(caution) }
  caught = @outcomes.count(outcome => outcome.is_caught)
  lines.push("I caught {caught} of {@outcomes.size} in {@watches_text()}.")
  for row in @rows {
    full = (@fraction(row) * F64(blocks)).round().to_int() else panic("a fraction is a number")
    bar = "▰".repeat(full) + "▱".repeat(blocks - full)
    lines.push("{bar} {words.title(row.kind)}: {row.points} points")
  }

  lines.join("\n")
}
