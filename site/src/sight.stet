// Whether the player can see the stage, and how it's brought into sight.
import browser
import page

// A page scrolls by whole pixels, and the stage's edges fall between them.
const slack = 1.0

// When the stage was last brought into sight, in milliseconds on the clock that stamps events.
pub var brought_at = 0.0

pub fn bring_stage() {
  Window.scroll_into_view("stage")
  @brought_at = window.performance.now()
}

// The part of the page that's on the screen. It leaves out the scroll bars, and follows a pinch.
pub fn screen() -> VisualViewport {
  window.visual_viewport else panic("a page that's drawn has a viewport")
}

// False if scrolling would bring more of the stage onto the screen.
pub fn has_stage() -> Bool {
  stage = page.rect("#stage") else return false
  seen = screen()
  is_lined_up(stage.x - seen.offset_left, stage.width, seen.width)
    and is_lined_up(stage.y - seen.offset_top, stage.height, seen.height)
}

// Along one axis, the stage is all in the window, or else it's the larger and fills the window.
fn is_lined_up(start: F64, length: F64, window_length: F64) -> Bool {
  spare = window_length - length
  min(spare, 0.0) - slack < start < max(spare, 0.0) + slack
}
