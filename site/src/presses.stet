// Which presses may pick a stone. A finger also scrolls and pinches, so it picks only by a tap.
import browser
import ./game
import ./sight
import ./storm { StoneIndex }
import ./theater
import ./vector { Vector }

// In the screen's pixels, however far the page is pinched.
const widest_tap = 10.0

// Until the stage has been in sight for this long, a press was meant for what was there before.
const settling_ms = 500.0

// A finger that lands this soon after the page has moved is only stopping a scroll.
const coasting_ms = 100.0

// A press is judged by how things stood when it came down. A pen counts as a finger.
data Press {
  pointer: Int,
  is_finger: Bool,
  start: Vector,
  time: F64,
  clock: F64,
  stone: StoneIndex?,
}

// The latest press, if it's on a stone or the numbers, and may yet be a click or a tap.
var latest: Press? = none

live usable = if @latest is some(press) and press.time >= sight.brought_at + settling_ms {
  @latest
} else {
  none
}

var is_second_finger = false
var page_moved_at = 0.0

// The window hears a press before its target does, and hears a second finger wherever it lands.
task watch_pointers {
  window.on_pointerdown(event => {
    (@latest, @is_second_finger) = (none, not event.is_primary)
  }, capture: true)

  window.on_pointermove(event => follow(event), capture: true)
  window.on_pointerup(event => lift(event), capture: true)
  window.on_pointercancel(_ => @latest = none, capture: true)

  var corner = Vector {}
  loop {
    now = await Window.next_frame()
    seen = sight.screen()
    new_corner = Vector { x: seen.page_left, y: seen.page_top }
    if new_corner != corner { (corner, @page_moved_at) = (new_corner, now) }
  }
}

// A press has come down on this stone, or else on the numbers. A mouse picks a stone at once.
pub fn begin(event: PointerEvent, stone: StoneIndex? = none) {
  is_finger = event.touch or event.pen
  if is_finger and (@is_second_finger or event.time_stamp < @page_moved_at + coasting_ms) { return }

  @latest = Press {
    pointer: event.id,
    is_finger,
    start: Vector { x: event.client_x, y: event.client_y },
    time: event.time_stamp,
    clock: theater.clock,
    stone,
  }

  if not is_finger { pick_stone() }
}

fn follow(event: browser.PointerEvent) {
  press = @latest else return
  if not press.is_finger or press.pointer != event.pointer_id { return }
  strayed = press.start.distance_to(Vector { x: event.client_x, y: event.client_y })
  if strayed * sight.screen().scale > widest_tap { @latest = none }
}

fn lift(event: browser.PointerEvent) {
  follow(event)
  if @latest?.pointer == event.pointer_id { pick_stone() }
}

fn pick_stone() {
  if @usable is some(press) and press.stone is some(stone) { game.accuse(stone, press.clock) }
}

// A click that counts no presses came from a key.
pub fn click_number(event: PointerEvent, number: Int) {
  if event.click_count == 0 or @usable is not none { game.accuse_number(number) }
}
