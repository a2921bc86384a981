// The state of the game, and all that changes it.
import random
import ./address
import ./camera { Camera }
import ./clatter
import ./dice { new_seed }
import ./link { Recipe }
import ./opened_link
import ./physics { storm_ticks, ticks_a_second }
import ./picking
import ./player
import ./record { Record, storms_a_watch }
import ./replay { Framing }
import ./scene { Hunt, Review, Scene }
import ./sight { Obstacle }
import ./sound
import ./storm { StoneIndex }
import ./violation { Kind }

const freeze = F64(storm_ticks)

// A hidden tab gets no frames, and a busy one gets few. The storm waits for them, so that a
// violation can't pass unseen between two.
const longest_frame_ms = 50.0

const glide_seconds = 0.9

pub var stage = new_lobby()

// This counts the scenes, so that a painter can tell when there's a new one.
pub var scene_count = 0

// How far the storm on the stage has got, in ticks.
pub var clock = 0.0

// In a replay, the camera glides from the whole scene, at 0, to the violation, at 1.
var closeness = 0.0
pub var is_close_up = true
pub var is_replaying = false

// A replay is laid out for the stage's width, in the screen's pixels.
var stage_width = 960

live plain = Framing { camera: Camera {}, pixels_wide: @stage_width }
live far = if @stage is :review(it) { replay.whole_scene(it.round, @stage_width) } else { @plain }
live near = if @stage is :review(it) { replay.close_up(it.round, @stage_width) } else { @plain }
pub live framing = @near.approached(@far, @closeness)
pub live resting_framing = if @is_close_up { @near } else { @far }

pub live is_hunting = @stage is :hunt(_)

pub live is_frozen = @is_hunting and @clock >= freeze

pub live can_look_again =
  @is_frozen and @stage is :hunt(hunt) and hunt.has_second_look(player.history)

// The storm that a link may be copied to. There's none while the hail falls.
pub live storm_to_send = if @is_hunting and not @is_frozen { none } else { @stage.recipe() }

// A storm waits while the player can't see all of the stage.
var obstacle: Obstacle? = none
pub live reason_to_wait = if @is_hunting and not @is_frozen { @obstacle } else { none }
pub live is_falling = @is_hunting and not @is_frozen and @obstacle is none

// The storm that's on the stage, or else the one that comes next, counting from 0.
pub live storm_number: Size = @stage.ticket()?.number else player.history.outcomes.size

pub var is_report_open = false
pub live can_open_report = not @is_hunting and player.history.outcomes.size >= storms_a_watch

// Whether the storm that's being replayed was the last of its watch.
live has_ended_watch = @stage is :review(review)
  and review.answer?.next_level is not none
  and player.history.outcomes.size == @storm_number + 1
  and player.history.outcomes.size % storms_a_watch == 0

live is_friends_verdict =
  @stage is :review(review) and review.answer is some(answer) and answer.ticket is none

// Where the main button leads. What it does and what it says both follow from this.
pub type Onward = reading | friends_storm(Recipe) | own_linked_storm | first_storm | next_storm

pub live onward: Onward = if @has_ended_watch {
  :reading
} else if opened_link.standing is :friends(recipe) {
  :friends_storm(recipe)
} else if opened_link.standing is :own {
  :own_linked_storm
} else if player.history.outcomes.is_empty() and not @is_friends_verdict {
  :first_storm
} else {
  :next_storm
}

fn new_lobby() -> Scene {
  var rng = random.new(new_seed())
  :lobby(Frozen.of(storm.generate(edit rng)))
}

fn show(take next: Scene, from: F64) {
  @stage = next
  @scene_count += 1
  @clock = from
  @closeness = 0.0
  @obstacle = none
  @is_report_open = false
  sound.wake()
  sight.bring_stage()
}

pub fn next_storm() {
  if @is_hunting { return }
  hunt = player.change_record(it => Hunt.next(edit it))
  from = if hunt.showing == :frozen { freeze } else { 0.0 }
  opened_link.forget()
  address.drop_code()
  show(:hunt(hunt), from)
}

fn watch_link(recipe: Recipe) {
  hunt = Hunt.from_link(recipe, player.history) else return
  opened_link.forget()
  show(:hunt(hunt), 0.0)
}

// A friend's storm is played against a copy of the record, so that nothing at all is saved.
fn with_record<R: Owned>(hunt: Hunt, play: pure fn(edit Record) -> R) -> R {
  if hunt.ticket is not none { return player.change_record(play) }
  var unsaved = copy player.history
  play(edit unsaved)
}

pub fn look_again() {
  if not @can_look_again { return }
  :hunt(hunt) = @stage else return
  if with_record(hunt, it => hunt.second_look(edit it)) is some(again) { show(:hunt(again), 0.0) }
}

// `picked_at` is the clock at the moment of the pick, which for a tap is when the finger came down.
pub fn accuse(pick: StoneIndex, picked_at: F64) {
  :hunt(hunt) = @stage else return
  review = with_record(hunt, it => hunt.answer(pick, picked_at, edit it))
  is_catch = review.is_catch()
  begin_review(review)
  sound.announce(is_catch)
}

// The stones have no numbers until the storm freezes.
pub fn accuse_number(number: Int) {
  if @is_frozen { accuse(picking.lineup(@stage.flights())[number - 1], @clock) }
}

pub fn show_example(kind: Kind) {
  if not @is_hunting { begin_review(Review.example(new_seed(), kind)) }
}

fn begin_review(take review: Review) {
  from = F64(replay.first_tick(review.round))
  show(:review(review), from)
  (@is_close_up, @is_replaying) = (true, true)
}

// Pauses the replay or lets it go on. One that has ended starts again.
pub fn toggle_replay() {
  :review(review) = @stage else return
  if @clock >= F64(replay.last_tick(review.round)) { @clock = F64(replay.first_tick(review.round)) }
  @is_replaying = not @is_replaying
}

pub fn seek(tick: Int) {
  @is_replaying = false
  @clock = F64(tick)
}

pub fn set_stage_width(pixels: Int) { @stage_width = max(pixels, 1) }

pub fn toggle_close_up() { @is_close_up = not @is_close_up }

pub fn open_report() { @is_report_open = @can_open_report }
pub fn close_report() { @is_report_open = false }

pub fn go_on() {
  match @onward {
    :reading => open_report()
    :friends_storm(recipe) => watch_link(recipe)
    :own_linked_storm | :first_storm | :next_storm => next_storm()
  }
}

pub fn start_over() {
  player.forget_record()
  show(new_lobby(), 0.0)
}

task run_clock {
  var last_frame = await Window.next_frame()
  loop {
    now = await Window.next_frame()
    before = @clock
    advance(min(now - last_frame, longest_frame_ms) / 1000.0)
    sound.play(clatter.between(@stage.flights(), before, @clock), is_slow: @stage is :review(_))
    last_frame = now
  }
}

fn advance(seconds: F64) {
  ticks = seconds * F64(ticks_a_second)
  match @stage {
    :lobby(_) => @clock = (@clock + ticks) % freeze
    :hunt(_) => {
      was_too_large = @reason_to_wait == :too_large
      @obstacle = sight.obstacle()
      if @obstacle is none { @clock = min(@clock + ticks, freeze) }

      // The player has made room, as they were asked to, and needn't scroll as well.
      if was_too_large and @obstacle == :scrolled_away { sight.bring_stage() }
    }
    :review(review) => advance_replay(seconds, F64(replay.last_tick(review.round)))
  }
}

// The replay waits for the camera to arrive.
fn advance_replay(seconds: F64, end: F64) {
  goal = if @is_close_up { 1.0 } else { 0.0 }
  if @closeness != goal {
    // Someone who has asked for less motion gets a cut in place of the glide.
    is_cut = Window.matches_media("(prefers-reduced-motion: reduce)")
    stride = if is_cut { 1.0 } else { seconds / glide_seconds }
    @closeness = goal.clamp(@closeness - stride, @closeness + stride)
  } else if @is_replaying {
    @clock = min(@clock + seconds * F64(ticks_a_second) / F64(replay.slowdown), end)
    @is_replaying = @clock < end
  }
}
