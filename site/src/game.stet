// The state of the game, and all that changes it.
import random
import storage
import ./dealer
import ./physics { storm_ticks, ticks_a_second }
import ./picking
import ./record { Record }
import ./scene { Answer, Hunt, Review, Scene }
import ./storm { StoneIndex }

const freeze = F64(storm_ticks)

// A hidden tab gets no frames, and a busy one gets few. The storm waits for them, so that a
// violation can't pass unseen between two.
const longest_frame_ms = 50.0

var first_seed = new_seed()
live saved = storage.slot("record", Record { seed: @first_seed })
pub live history = @saved.value

pub var stage = new_lobby()

// This counts the scenes, so that a painter can tell when there's a new one.
pub var scene_count = 0

// How far the storm on the stage has got, in ticks.
pub var clock = 0.0

pub live is_hunting = @stage is :hunt(_)
pub live is_frozen = @is_hunting and @clock >= freeze
pub live can_look_again = @is_frozen and @stage is :hunt(hunt) and not hunt.is_second_look

fn new_seed() -> u32 { u32(Random.below(1 << 32)) }

fn new_lobby() -> Scene {
  var rng = random.new(new_seed())
  :lobby(Frozen.of(storm.generate(edit rng)))
}

fn show(take next: Scene, from: F64) {
  @stage = next
  @scene_count += 1
  @clock = from

  // On a small screen, the stage may have been scrolled out of sight.
  Window.scroll_into_view("stage")
}

pub fn next_storm() {
  if @is_hunting { return }

  ticket = @history.next_ticket()
  dealt = dealer.deal(ticket.round_seed(), ticket.kind, ticket.level)
  show(:hunt(Hunt { round: Frozen.of(dealt), ticket }), 0.0)
}

pub fn look_again() {
  if @can_look_again and @stage is :hunt(hunt) {
    show(:hunt(Hunt { ..hunt, is_second_look: true }), 0.0)
  }
}

pub fn accuse(pick: StoneIndex) {
  :hunt(hunt) = @stage else return
  (ticket, is_caught) = (hunt.ticket, pick == hunt.round.culprit)
  is_counted = @saved.change(it => it.add(ticket, is_caught))
  show(:review(Review { round: hunt.round, answer: Answer { ticket, pick, is_counted } }), @clock)
}

// The stones have no numbers until the storm freezes.
pub fn accuse_number(number: Int) {
  if @is_frozen { accuse(picking.lineup(@stage.flights())[number - 1]) }
}

task run_clock {
  var last_frame = await Window.next_frame()
  loop {
    now = await Window.next_frame()
    advance(min(now - last_frame, longest_frame_ms) / 1000.0)
    last_frame = now
  }
}

fn advance(seconds: F64) {
  ticks = seconds * F64(ticks_a_second)
  match @stage {
    :lobby(_) => @clock = (@clock + ticks) % freeze
    :hunt(_) => @clock = min(@clock + ticks, freeze)
    :review(_) => {}
  }
}
