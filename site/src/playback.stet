// The camera and the transport of the replay that's on the stage.
import ./camera { Camera }
import ./physics { ticks_a_second }
import ./replay { Framing }
import ./round { Round }
import ./theater

const glide_seconds = 0.9

// The camera glides from the whole scene, at 0, to the violation, at 1.
var closeness = 0.0
pub var is_close_up = true
pub var is_playing = false

// A replay is laid out for the stage's width, in the screen's pixels.
var stage_width = 960

live plain = Framing { camera: Camera {}, pixels_wide: @stage_width }

live far = if theater.stage is :review(it) {
  replay.whole_scene(it.round, @stage_width)
} else {
  @plain
}

live near = if theater.stage is :review(it) {
  replay.close_up(it.round, @stage_width)
} else {
  @plain
}

pub live framing = @near.approached(@far, @closeness)
pub live resting_framing = if @is_close_up { @near } else { @far }

pub fn set_stage_width(pixels: Int) { @stage_width = max(pixels, 1) }

// A new replay starts from the whole scene, closes in and plays.
pub fn begin() { (@closeness, @is_close_up, @is_playing) = (0.0, true, true) }

// Pauses the replay or lets it go on. One that has ended starts again.
pub fn toggle_playing() {
  :review(review) = theater.stage else return
  if theater.clock >= F64(replay.last_tick(review.round)) {
    theater.set_clock(F64(replay.first_tick(review.round)))
  }

  @is_playing = not @is_playing
}

pub fn seek(tick: Int) {
  @is_playing = false
  theater.set_clock(F64(tick))
}

pub fn toggle_close_up() { @is_close_up = not @is_close_up }

// The replay waits for the camera to arrive, and stops at the tick `end`.
pub fn advance(seconds: F64, end: F64) {
  goal = if @is_close_up { 1.0 } else { 0.0 }
  if @closeness != goal {
    // Someone who has asked for less motion gets a cut in place of the glide.
    is_cut = Window.matches_media("(prefers-reduced-motion: reduce)")
    stride = if is_cut { 1.0 } else { seconds / glide_seconds }
    @closeness = goal.clamp(@closeness - stride, @closeness + stride)
  } else if @is_playing {
    ticks = seconds * F64(ticks_a_second) / F64(replay.slowdown)
    theater.set_clock(min(theater.clock + ticks, end))
    @is_playing = theater.clock < end
  }
}
