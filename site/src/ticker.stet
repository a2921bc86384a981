// Moves whatever is on the stage, a frame at a time, and sounds its knocks.
import ./clatter
import ./physics { ticks_a_second }
import ./playback
import ./replay
import ./sight
import ./sound
import ./theater { freeze }

// A hidden tab gets no frames, and a busy one gets few. The storm waits for them, so that a
// violation can't pass unseen between two.
const longest_frame_ms = 50.0

pub fn run() {
  var last_frame = await Window.next_frame()
  loop {
    now = await Window.next_frame()
    before = theater.clock
    advance(min(now - last_frame, longest_frame_ms) / 1000.0)
    chimes = clatter.between(theater.stage.flights(), before, theater.clock)
    sound.play(chimes, is_slow: theater.stage is :review(_))
    last_frame = now
  }
}

fn advance(seconds: F64) {
  later = theater.clock + seconds * F64(ticks_a_second)
  match theater.stage {
    :lobby(_) => theater.set_clock(later % freeze)
    :hunt(_) => {
      sight.check_stage()
      if sight.is_falling { theater.set_clock(min(later, freeze)) }
    }
    :review(review) => playback.advance(seconds, F64(replay.last_tick(review.round)))
  }
}
