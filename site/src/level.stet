// A level says how far a cheat has to stray from its honest path. That distance is called its gap.
import ./physics { radius }

pub const top_level = 10
pub type Level = Int where 1 <= it <= top_level

pub table least_gap(level: Level) -> F64 {
  1    => 90.0
  2    => 72.0
  3    => 57.0
  4    => 45.0
  5    => 36.0
  6    => 28.0
  7    => 22.0
  8    => 17.0
  9    => 13.0
  else => 10.0
}

// There's an upper limit too, or a catch at a high level would say nothing about the player.
pub fn most_gap(level: Level) -> F64 { least_gap(level) * 1.2 }

// This is the gap that the dealer aims for.
pub fn usual_gap(level: Level) -> F64 { (least_gap(level) + most_gap(level)) / 2.0 }

// Every violation at a higher level is smaller than every violation at a lower one.
pub proof fn violations_shrink(lower: Level, higher: Level) {
  claim if lower < higher { most_gap(higher) < least_gap(lower) }
}

// A cheat strays by five stone widths at the first level, and a little over half of one at the
// last.
pub proof fn levels_span_what_is_promised() {
  claim top_level == 10 and least_gap(1) == 90.0 and least_gap(10) == 10.0
}

// However high the level, a cheat strays by more than half a stone.
pub proof fn violations_stay_visible(level: Level) { claim least_gap(level) > radius }
