// Whether the player can see the stage, how it's brought into sight, and why a storm waits.
import browser
import page
import ./theater

// A page scrolls by whole pixels, and the stage's edges fall between them.
const slack = 1.0

// When the stage was last brought into sight, in milliseconds on the clock that stamps events.
pub var brought_at = 0.0

// What keeps some of the stage from the player. It's blank while the browser's graphics are reset.
pub type Obstacle = scrolled_away | too_large | blank

// A storm waits while the player can't see all of the stage.
var obstacle: Obstacle? = none
pub live reason_to_wait = if theater.is_under_way { @obstacle } else { none }
pub live is_falling = theater.is_under_way and @obstacle is none

// This is called before each frame of a storm.
pub fn check_stage() {
  was_too_large = @reason_to_wait == :too_large
  @obstacle = find_obstacle()

  // The player has made room, as they were asked to, and needn't scroll as well.
  if was_too_large and @obstacle == :scrolled_away { bring_stage() }
}

// What held up the last scene says nothing about this one.
pub fn bring_new_scene() {
  @obstacle = none
  bring_stage()
}

// The strip under the stage comes too, as far as there's room for it once the stage is all there.
pub fn bring_stage() {
  Window.scroll_into_view("theater")
  Window.scroll_into_view("stage")
  @brought_at = window.performance.now()
}

// The part of the page that's on the screen. It leaves out the scroll bars, and follows a pinch.
pub fn screen() -> VisualViewport {
  window.visual_viewport else panic("a page that's drawn has a viewport")
}

// This is none if all of the stage can be seen.
fn find_obstacle() -> Obstacle? {
  stage = page.rect("#stage") else return :scrolled_away
  seen = screen()
  is_on_screen = is_within(stage.x - seen.offset_left, stage.width, seen.width)
    and is_within(stage.y - seen.offset_top, stage.height, seen.height)

  if not is_on_screen {
    can_fit = stage.width <= seen.width and stage.height <= seen.height
    return if can_fit { :scrolled_away } else { :too_large }
  }

  is_blank = is_lost(document.element("canvas#scenery")) or is_lost(document.element("canvas#hail"))
  if is_blank { :blank } else { none }
}

fn is_within(start: F64, length: F64, screen_length: F64) -> Bool {
  -slack < start and start + length < screen_length + slack
}

fn is_lost(canvas: HTMLCanvasElement?) -> Bool {
  pen = canvas?.get_context("2d") else return true
  pen.is_context_lost() catch _ { false }  // An older browser has no such call.
}
