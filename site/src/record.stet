// What the player has caught and missed, and so which storm comes next. Each kind of violation has
// a level of its own, which a catch raises and a miss lowers. It settles where the player catches
// about half, and so measures how keenly they feel that kind.
import json { Json }
import random
import ./level { Level, top_level }
import ./link { Recipe, Seed }
import ./violation { Kind }

// A watch is a run of storms that has each kind equally often.
pub const storms_a_kind = 3
pub const storms_a_watch = 4 * storms_a_kind

// `is_second_look` is whether both looks had been used. Older records don't say.
pub data Outcome { kind: Kind, level: Level, is_caught: Bool, is_second_look: Bool = false }
pub Outcome is Json

pub const looks_a_storm = 2
pub type Looks = Int where 0 <= it <= looks_a_storm

// `looks_used` is how often the storm that's due has begun to play.
pub data Record { seed: u32, outcomes: List<Outcome> = [], looks_used: Looks = 0 }
pub Record is Json

// Which storm is being played. `number` counts from 0, through all of the watches.
pub data Ticket { seed: u32, number: Size, kind: Kind, level: Level }

pub fn Ticket.round_seed(self) -> Int {
  var rng = random.stream(@seed, 2 * @number)
  rng.below(Int.max_value())
}

pub fn Ticket.recipe(self) -> Recipe {
  Recipe { seed: Seed(@round_seed()), kind: @kind, level: @level }
}

pub fn Record.next_ticket(self) -> Ticket {
  claim result.seed == @seed and result.number == @outcomes.size
  claim result.level == level_held(@outcomes, result.kind)

  // A watch goes through one list of kinds, in order.
  claim result.kind == kinds_in_watch(@seed, result.number / 12)[result.number % 12]

  kind = kinds_in_watch(@seed, @outcomes.size / storms_a_watch)[@outcomes.size % storms_a_watch]
  Ticket { seed: @seed, number: @outcomes.size, kind, level: level_held(@outcomes, kind) }
}

fn kinds_in_watch(seed: u32, watch: Int) -> List<Kind> {
  // No kind gets more chances to climb than another.
  claim result.size == 12 and every kind: Kind { result.count(it => it == kind) == 3 }

  var kinds = List.filled_by(storms_a_watch, i => Kind.all[i / storms_a_kind])
  var rng = random.stream(seed, 2 * watch + 1)
  rng.shuffle(edit kinds)
  kinds
}

// The storm that's *due* is the one that the record is waiting for an answer to. A ticket is known
// by its place in the record.
pub fn Record.is_ticket_due(self, ticket: Ticket) -> Bool {
  ticket.seed == @seed and ticket.number == @outcomes.size
}

// A link has no such place, so its storm is known by what it's dealt from.
pub fn Record.is_recipe_due(self, recipe: Recipe) -> Bool { @next_ticket().recipe() == recipe }

pub fn Record.has_look_at(self, ticket: Ticket) -> Bool {
  @is_ticket_due(ticket) and @looks_used < looks_a_storm
}

// Whether this storm's looks are both used, or were by the time that it was answered.
pub fn Record.has_used_both_looks(self, ticket: Ticket) -> Bool {
  if @is_ticket_due(ticket) { return @looks_used == looks_a_storm }
  ticket.seed == @seed and @outcomes.get(ticket.number)?.is_second_look == true
}

// Returns false if the storm may not be played again.
pub fn Record.use_look(edit self, ticket: Ticket) -> Bool {
  claim result
    == (ticket.seed == old @seed and ticket.number == old @outcomes.size and old @looks_used < 2)
  claim @looks_used == old @looks_used + (if result { 1 } else { 0 })
  claim @seed == old @seed and @outcomes == old @outcomes

  if not @has_look_at(ticket) { return false }
  @looks_used += 1
  true
}

// Returns false, and counts nothing, if that storm has already been answered, as in another tab.
pub fn Record.add(
  edit self,
  ticket: Ticket,
  is_caught: Bool,
  is_second_look: Bool = false,
) -> Bool {
  claim result == (ticket.seed == old @seed and ticket.number == old @outcomes.size)
  claim if result {
    @outcomes
      == old @outcomes
        + [Outcome { kind: ticket.kind, level: ticket.level, is_caught, is_second_look }]
  } else {
    identical(self, old self)
  }

  claim @seed == old @seed
  claim if result { @looks_used == 0 }

  // Nobody loses a level by a catch, gains one by a miss, or has another kind's level changed.
  claim if result and is_caught { level_held(@outcomes, ticket.kind) >= ticket.level }
  claim if result and not is_caught { level_held(@outcomes, ticket.kind) <= ticket.level }
  claim every kind: Kind {
    kind == ticket.kind or level_held(@outcomes, kind) == level_held(old @outcomes, kind)
  }

  // A second look never climbs two.
  claim if result and is_second_look { level_held(@outcomes, ticket.kind) <= ticket.level + 1 }

  if not @is_ticket_due(ticket) { return false }
  @outcomes.push(Outcome { kind: ticket.kind, level: ticket.level, is_caught, is_second_look })
  @looks_used = 0
  true
}

// The level at which this kind will next be played.
pub fn level_held(outcomes: [Outcome], kind: Kind) -> Level {
  claim if not outcomes.any(outcome => outcome.kind == kind) { result == 1 }

  // A catch on the first look climbs two levels until that kind is first missed. Any other catch
  // climbs one, and a miss drops one.
  spec is_unmissed = outcomes.all(it => it.kind != kind or it.is_caught)
  claim every at, latest in outcomes {
    if latest.kind == kind
        and every later in at + 1..outcomes.size { outcomes[later].kind != kind } {
      climb = if is_unmissed and not latest.is_second_look { 2 } else { 1 }
      result
        == if latest.is_caught { min(latest.level + climb, 10) } else { max(latest.level - 1, 1) }
    }
  }

  last = outcomes.last_where(outcome => outcome.kind == kind) else return 1
  level_after(last, outcomes.any(outcome => outcome.kind == kind and not outcome.is_caught))
}

// Until the first miss, a first look's catch climbs two levels, to get quickly past what's easy.
fn level_after(last: Outcome, has_missed: Bool) -> Level {
  change = if not last.is_caught { -1 } else if has_missed or last.is_second_look { 1 } else { 2 }
  Level((last.level + change).clamp(1, top_level))
}

// The outcomes so far in the watch that has the storm with this number.
pub fn Record.watch_of(self, number: Size) -> [Outcome] {
  first = min(number - number % storms_a_watch, @outcomes.size)
  @outcomes[first..min(first + storms_a_watch, @outcomes.size)]
}

// The kinds are only compared over whole watches, in which each had the same chances to climb.
pub fn Record.whole_watches(self) -> [Outcome] {
  @outcomes[..@outcomes.size - @outcomes.size % storms_a_watch]
}
