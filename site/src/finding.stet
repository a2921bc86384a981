// What the points say about the player, and how sure that is.
import ./points { most_watches }
import ./record { storms_a_kind }
import ./violation { Kind }

pub const clear_lead = 30

// A player who only guesses averages less than this.
const guessing_points = 2

// Each kind's points, in the order of `Kind.all`.
pub type Scores = List<Int> where it.size == 4

// A hunch's `lead` is over the best of the other kinds, and is 0 if all four are even.
pub type Finding =
  | clear(keenest: List<Kind>)
  | secrets
  | alike
  | hunch(ahead: List<Kind>, lead: Int)

// `watches` is how many were added up.
pub fn judge(scores: Scores, watches: Size) -> Finding {
  // Nobody is told that they feel a kind most keenly unless it's 30 ahead of every unnamed kind.
  claim if result is :clear(keenest) {
    (any kind: Kind { keenest.has(kind) })
      and (any kind: Kind { not keenest.has(kind) })
      and every named: Kind {
        every other: Kind {
          if keenest.has(named) and not keenest.has(other) {
            scores[Int(named)] - scores[Int(other)] >= 30
          }
        }
      }
  }

  // It's clear whenever there's such a gap, and the highest one decides who's named.
  spec is_clear = any score in scores { has_gap_below(scores, score) }
  claim (result is :clear(_)) == is_clear
  claim if result is :clear(keenest) {
    every kind: Kind {
      keenest.has(kind) == every score in scores {
        score <= scores[Int(kind)] or not has_gap_below(scores, score)
      }
    }
  }

  // The other findings come in order, and a watch has three storms of a kind.
  spec is_low = every score in scores { score <= 2 * 3 * watches }
  spec is_level = watches == 8 and every a in scores {
    every b in scores { a - b < 30 }
  }

  claim (result is :secrets) == (not is_clear and is_low)
  claim (result is :alike) == (not is_clear and not is_low and is_level)

  // A hunch names the kinds with the most points, and its lead is the true one.
  claim if result is :hunch(ahead, lead) {
    every kind: Kind {
      own = scores[Int(kind)]
      ahead.has(kind) == (every score in scores { score <= own })
        and if ahead.has(kind) {
          scores.has(own - lead)
            and every score in scores { score == own or score <= own - lead < own }
        }
    }
  }

  claim if result is :hunch(_, lead) { 0 <= lead < 30 }

  ranked = scores.sorted().reversed()
  for place in 0..3 {
    if ranked[place] - ranked[place + 1] >= clear_lead {
      return :clear(reaching(scores, ranked[place]))
    }
  }

  (top, bottom) = (ranked[0], ranked[3])
  if top <= guessing_points * storms_a_kind * watches { return :secrets }
  if watches == most_watches and top - bottom < clear_lead { return :alike }
  next = ranked.first_where(score => score < top) else top
  :hunch(reaching(scores, top), top - next)
}

fn reaching(scores: Scores, least: Int) -> List<Kind> {
  Kind.all.filter(kind => scores[Int(kind)] >= least)
}

// Some kind has fewer points than this, and all that do are 30 or more behind.
spec fn has_gap_below(scores: [Int], score: Int) -> Bool {
  (any other in scores { other < score })
    and every other in scores { other >= score or other <= score - 30 }
}
