// A kind's points weigh many storms, where its level mostly shows the luck of the last few.
import ./record { Outcome, Record, level_held, storms_a_watch }
import ./violation { Kind }

pub const most_watches = 8

// The answers that earn points, which are those of the latest whole watches.
pub fn counted(history: Record) -> [Outcome] {
  spec end = history.outcomes.size / 12 * 12
  claim result == history.outcomes[max(end - 96, 0)..end]

  whole = history.whole_watches()
  whole[max(whole.size - most_watches * storms_a_watch, 0)..]
}

// Each answer that counts earns the level that it left its kind at. That level comes from all the
// answers up to it, even those that no longer count.
pub fn earned(history: Record, kind: Kind) -> Int {
  spec end = history.outcomes.size / 12 * 12
  claim result == range_list(max(end - 96, 0), end).sum(at => {
    if history.outcomes[at].kind == kind {
      Int(level_held(history.outcomes[..at + 1], kind))
    } else {
      0
    }
  })

  whole = history.whole_watches()
  var total = 0
  for at in whole.size - counted(history).size..whole.size {
    if whole[at].kind == kind { total += level_held(whole[..at + 1], kind) }
  }

  total
}
