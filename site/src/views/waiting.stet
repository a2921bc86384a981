// The words that say why a storm waits.
import browser
import page { Rect }
import ../sight

// What's fixed in place doesn't follow a pinch, so this is fitted to the screen by hand, and shrunk
// by as much as the page is enlarged.
pub view Waiting() {
  var seen = Rect { x: 0.0, y: 0.0, width: 0.0, height: 0.0 }
  var zoom = 1.0

  task follow_screen {
    run while sight.reason_to_wait is not none

    loop {
      screen = sight.screen()
      @seen = Rect {
        x: screen.offset_left,
        y: screen.offset_top,
        width: screen.width,
        height: screen.height,
      }

      @zoom = screen.scale
      _ = await Window.next_frame()
    }
  }

  <div
    class="waiting"
    role="status"
    style.translate="{@seen.x}px {@seen.y}px"
    style.width="{@seen.width * @zoom}px"
    style.height="{@seen.height * @zoom}px"
    style.scale="{1.0 / @zoom}"
  >
    if sight.reason_to_wait is some(reason) {
      match reason {
        :scrolled_away => <button class="primary" on.click={sight.bring_stage()}>
          "The storm is waiting. Go back to it"
        </button>
        :too_large => <p>
          "The storm is waiting. Zoom out or enlarge the window, so that all of it fits."
        </p>
        :blank => <p>"The storm is waiting until the browser can draw it again."</p>
      }
    }
  </div>
}
