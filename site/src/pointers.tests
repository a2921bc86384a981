// Steps that press a point of the page. Each takes a Spot, which says what its coordinates are.
import test_tabs { BrowserTab, css }
import ./helpers { clock_of, next_round, on_canvas, saved_in }
import ./physics { position_at }
import ./vector { Vector }

pub type Spot =
  | in_scene(Vector)   // In the scene's units, wherever the stage is and whatever its size.
  | in_window(Vector)  // In pixels from the window's top left corner, whatever is there.

pub type Pointer = mouse | finger | second_finger

pub fn press_at(tab: BrowserTab, spot: Spot, pointer: Pointer = :mouse) {
  put_down(tab, spot, pointer)
  let_go(tab, pointer)
}

pub fn put_down(tab: BrowserTab, spot: Spot, pointer: Pointer) {
  if pointer == :mouse {
    point_mouse(tab, spot)
    tab.pointer_down()
  } else {
    pixel = on_page(tab, spot)
    tab.finger_down(css("body"), pixel.x, pixel.y, finger: if pointer == :finger { 1 } else { 2 })
  }
}

pub fn let_go(tab: BrowserTab, pointer: Pointer) {
  match pointer {
    :mouse => tab.pointer_up()
    :finger => tab.finger_up()
    :second_finger => tab.finger_up(finger: 2)
  }
}

// A mouse goes to the scene by way of the canvas. That scrolls the stage into the window, and fails
// the test if it's covered. A finger leaves the page where it is.
pub fn point_mouse(tab: BrowserTab, spot: Spot) {
  (target, pixel) = match spot {
    :in_scene(point) => (css("#hail"), on_canvas(tab, point))
    :in_window(_) => (css("body"), on_page(tab, spot))
  }

  tab.point_at(target, pixel.x, pixel.y)
}

// Slides the first finger, which has to be down.
pub fn slide_to(tab: BrowserTab, spot: Spot) {
  pixel = on_page(tab, spot)
  tab.finger_move(css("body"), pixel.x, pixel.y)
}

// Where the cheat of the storm that's due is, at this clock.
pub fn cheat_at(tab: BrowserTab, clock: F64) -> Spot {
  :in_scene(position_at(next_round(saved_in(tab)).false_flight(), clock))
}

// Presses that cheat while it's still falling.
pub fn press_cheat(tab: BrowserTab) { press_at(tab, cheat_at(tab, clock_of(tab))) }

pub fn middle_of(tab: BrowserTab, target: Str) -> Spot {
  box = tab.bounding_box(target)
  :in_window(Vector { x: box.x + box.width / 2.0, y: box.y + box.height / 2.0 })
}

// The spot that's this many pixels from another.
pub fn beside(tab: BrowserTab, spot: Spot, pixels: Vector) -> Spot {
  :in_window(window_pixel(tab, spot) + pixels)
}

fn window_pixel(tab: BrowserTab, spot: Spot) -> Vector {
  match spot {
    :in_scene(point) => corner_of(tab, css("#hail")) + on_canvas(tab, point)
    :in_window(pixel) => pixel
  }
}

// In pixels from the corner of the page's body.
fn on_page(tab: BrowserTab, spot: Spot) -> Vector {
  window_pixel(tab, spot) - corner_of(tab, css("body"))
}

fn corner_of(tab: BrowserTab, target: Str) -> Vector {
  box = tab.bounding_box(target)
  Vector { x: box.x, y: box.y }
}
