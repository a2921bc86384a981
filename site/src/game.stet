// What the player can do, and how that changes the stage and the record.
import ./address
import ./dice { new_seed }
import ./link { Recipe }
import ./opened_link
import ./picking
import ./playback
import ./player
import ./record { Record, storms_a_watch }
import ./replay
import ./scene { Hunt, Review, Scene }
import ./sight
import ./sound
import ./storm { StoneIndex }
import ./theater { freeze }
import ./violation { Kind }

pub live can_look_again =
  theater.is_frozen and theater.stage is :hunt(hunt) and hunt.has_second_look(player.history)

// The storm that a link may be copied to. There's none while the hail falls.
pub live storm_to_send = if theater.is_under_way { none } else { theater.stage.recipe() }

// The storm that's on the stage, or else the one that comes next, counting from 0.
pub live storm_number: Size = theater.stage.ticket()?.number else player.history.outcomes.size

pub var is_report_open = false
pub live can_open_report = not theater.is_hunting and player.history.outcomes.size >= storms_a_watch

// Whether the storm that's being replayed was the last of its watch.
live has_ended_watch = theater.stage.effect() is some(:counted(ticket, _))
  and player.history.outcomes.size == ticket.number + 1
  and player.history.outcomes.size % storms_a_watch == 0

// Where the main button leads. What it does and what it says both follow from this.
pub type Onward = reading | friends_storm(Recipe) | own_linked_storm | first_storm | next_storm

pub live onward: Onward = if @has_ended_watch {
  :reading
} else if opened_link.standing is :friends(recipe) {
  :friends_storm(recipe)
} else if opened_link.standing is :own {
  :own_linked_storm
} else if player.history.outcomes.is_empty() and theater.stage.effect() != :friends {
  :first_storm
} else {
  :next_storm
}

fn show(take next: Scene, from: F64) {
  theater.put_on(next, from)
  @is_report_open = false
  sound.wake()
  sight.bring_new_scene()
}

pub fn next_storm() {
  if theater.is_hunting { return }
  hunt = player.change_record(it => Hunt.next(edit it))
  from = if hunt.showing == :frozen { freeze } else { 0.0 }
  opened_link.forget()
  address.drop_code()
  show(:hunt(hunt), from)
}

fn watch_link(recipe: Recipe) {
  hunt = Hunt.from_link(recipe, player.history) else return
  opened_link.forget()
  show(:hunt(hunt), 0.0)
}

// A friend's storm is played against a copy of the record, so that nothing at all is saved.
fn with_record<R: Owned>(hunt: Hunt, play: pure fn(edit Record) -> R) -> R {
  match hunt.whose {
    :own(_) => player.change_record(play)
    :friends => {
      var unsaved = copy player.history
      play(edit unsaved)
    }
  }
}

pub fn look_again() {
  if not @can_look_again { return }
  :hunt(hunt) = theater.stage else return
  if with_record(hunt, it => hunt.second_look(edit it)) is some(again) { show(:hunt(again), 0.0) }
}

// `picked_at` is the clock at the moment of the pick, which for a tap is when the finger came down.
pub fn accuse(pick: StoneIndex, picked_at: F64) {
  :hunt(hunt) = theater.stage else return
  review = with_record(hunt, it => hunt.answer(pick, picked_at, edit it))
  is_catch = review.is_catch()
  begin_review(review)
  sound.announce(is_catch)
}

// The stones have no numbers until the storm freezes.
pub fn accuse_number(number: Int) {
  if theater.is_frozen {
    accuse(picking.lineup(theater.stage.flights())[number - 1], theater.clock)
  }
}

pub fn show_example(kind: Kind) {
  if not theater.is_hunting { begin_review(Review.example(new_seed(), kind)) }
}

fn begin_review(take review: Review) {
  from = F64(replay.first_tick(review.round))
  show(:review(review), from)
  playback.begin()
}

pub fn open_report() { @is_report_open = @can_open_report }
pub fn close_report() { @is_report_open = false }

pub fn go_on() {
  match @onward {
    :reading => open_report()
    :friends_storm(recipe) => watch_link(recipe)
    :own_linked_storm | :first_storm | :next_storm => next_storm()
  }
}

pub fn start_over() {
  player.forget_record()
  show(Scene.new_lobby(new_seed()), 0.0)
}
