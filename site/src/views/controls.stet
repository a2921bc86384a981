// The strip under the stage. Its controls are kept off the stage, where they could hide a cheat.
import icons { Icon }
import ../opened_link
import ../physics { storm_ticks }
import ../playback
import ../presses
import ../replay
import ../storm { stone_count }
import ../theater

pub view Controls() {
  <div class="controls">
    if theater.is_frozen {
      <div
        class="lineup"
        role="group"
        aria-label="The stones, from left to right"
        on.pointerdown={presses.begin(event)}
      >
        for number in 1..=stone_count {
          <button aria-label="Stone {number}" on.click={presses.click_number(event, number)}>
            "{number}"
          </button>
        }
      </div>
    } else if theater.is_hunting {
      <progress
        aria-label="Time until the storm freezes"
        max={storm_ticks}
        value={theater.clock}
      ></progress>
    } else if theater.stage is :review(review) {
      <ReplayControls
        first={replay.first_tick(review.round)}
        last={replay.last_tick(review.round)}
      />
    } else if opened_link.standing is :friends(_) {
      <p class="muted">"Your friend's storm hasn't begun. Every stone in this one is honest."</p>
    } else {
      <p class="muted">"Every stone in this storm is honest. Get a feel for how they move."</p>
    }
  </div>
}

view ReplayControls(first: Int, last: Int) {
  live tick = theater.clock.to_int_clamped(first, last)

  <button class="play" on.click={playback.toggle_playing()}>
    if playback.is_playing {
      <Icon name={icons.pause}/>"Pause"
    } else if @tick == last {
      <Icon name={icons.rotate_ccw}/>"Replay"
    } else {
      <Icon name={icons.play}/>"Play"
    }
  </button>
  <input
    type="range"
    aria-label="Moment in the replay"
    min="0"
    max={last - first}
    value={@tick - first}
    on.input={playback.seek(first + value)}
  />
  <span class="muted wide-only">"{replay.slowdown}× slower"</span>
  <button class="zoom" on.click={playback.toggle_close_up()}>
    if playback.is_close_up {
      <Icon name={icons.zoom_out}/>"Zoom out"
    } else {
      <Icon name={icons.zoom_in}/>"Zoom in"
    }
  </button>
}
