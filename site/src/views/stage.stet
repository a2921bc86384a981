// Two canvases, one on top of the other. The scenery is slow to paint, and seldom changes.
import browser
import ../camera { Camera }
import ../citadel { height, width }
import ../labels
import ../paint/evidence
import ../paint/hail
import ../paint/lineup
import ../paint/scenery
import ../paint/shapes { Pen }
import ../physics { storm_ticks }
import ../picking
import ../playback
import ../presses
import ../sight
import ../storm { StoneIndex }
import ../theater
import ../vector { Vector }

// How far from a stone a press may land, in the scene's units and at the least in pixels.
const reach = 55.0
const least_reach_pixels = 32.0

const melt_ticks = 60.0

// Where a pointer is and how far it reaches, in the scene's units.
data Aim { point: Vector, reach: F64 }

var hover: Aim? = none
live pointed_at = if theater.is_frozen and @hover is some(aim) { aim.stone() } else { none }

// Labels are slow to lay out, so that's done only for where the camera and the replay will stop.
live last_labels = if theater.stage is :review(review) {
  some(labels.lay_out(review, playback.resting_framing))
} else {
  none
}

// A reset of the browser's graphics wipes the canvases. This counts the times that one came back.
var restorations = 0

// Everything that a layer's picture depends on. It's painted again only when this changes.
data Picture {
  scene_count: Int,
  restorations: Int,
  pixels_wide: Int,
  shot: Camera,
  clock: F64 = 0.0,
  pointed_at: StoneIndex? = none,
}

type Layer { canvas: HTMLCanvasElement, painted: Picture? = none }

pub view Stage() {
  <div
    id="stage"
    class="stage"
    class.falling={sight.is_falling}
    on.mount={await keep_measured_and_painted()}
  >
    <canvas id="scenery" aria-hidden="true"></canvas>
    <canvas
      id="hail"
      role="img"
      aria-label="Hail falls on an ice citadel"
      on.pointerdown={
        if event.button == 0 and aim_of(event).stone() is some(stone) {
          presses.begin(event, stone: stone)
        }
      }
      on.pointermove={@hover = aim_of(event)}
      on.pointerleave={@hover = none}
    ></canvas>
  </div>
}

fn aim_of(event: PointerEvent) -> Aim {
  pixel = width / event.width
  Aim {
    point: Vector { x: event.x, y: event.y } * pixel,
    reach: max(reach, least_reach_pixels * pixel),
  }
}

fn Aim.stone(self) -> StoneIndex? {
  picking.stone_near(theater.stage.flights(), theater.clock, @point, @reach)
}

fn keep_measured_and_painted() {
  var back = Layer(document.element("canvas#scenery"))
  var front = Layer(document.element("canvas#hail"))
  loop {
    _ = await Window.next_frame()

    // This comes first, since a replay's camera and labels are laid out for the stage's width.
    playback.set_stage_width(front.canvas.client_width)

    still = Picture {
      scene_count: theater.scene_count,
      restorations: @restorations,
      pixels_wide: pixels_across(front.canvas),
      shot: playback.framing.camera,
    }

    moving = Picture { ..still, clock: theater.clock, pointed_at: @pointed_at }
    if back.begin_painting(still) is some(pen) { scenery.paint(pen, theater.stage.citadel()) }
    if front.begin_painting(moving) is some(pen) { paint_hail(pen) }
  }
}

fn Layer.new(canvas: HTMLCanvasElement) -> Layer {
  canvas.on_contextrestored(_ => @restorations += 1)
  Layer { canvas }
}

// Returns a pen for the wiped canvas, or none if that already has this picture.
fn Layer.begin_painting(edit self, picture: Picture) -> Pen? {
  if @painted == picture { return none }
  @painted = picture
  clean_pen(@canvas, picture)
}

fn paint_hail(pen: Pen) {
  if theater.stage is :review(review) {
    evidence.paint(pen, review, theater.clock, playback.framing)
    if @last_labels is some(last) {
      shown = labels.at(review, theater.clock, playback.framing, last)
      evidence.paint_labels(pen, shown, playback.framing)
    }

    return
  }

  // The lobby's storm goes round and round, so its stones melt away before it starts again.
  if theater.stage is :lobby(_) {
    pen.global_alpha = min((F64(storm_ticks) - theater.clock) / melt_ticks, 1.0)
  }

  hail.paint(pen, theater.stage.flights(), theater.clock)
  if theater.is_frozen {
    lineup.paint(pen, theater.stage.flights(), @pointed_at, playback.framing.pixel())
  }
}

fn pixels_across(canvas: HTMLCanvasElement) -> Int {
  (F64(canvas.client_width) * min(window.device_pixel_ratio, 2.0)).round().to_int_clamped(4, 4096)
}

// Wipes the canvas, and returns a pen that draws on it in the scene's units.
fn clean_pen(canvas: HTMLCanvasElement, picture: Picture) -> Pen {
  pixels_high = (F64(picture.pixels_wide) * height / width).to_int_clamped(1, 4096)
  if canvas.width != picture.pixels_wide { canvas.width = picture.pixels_wide }
  if canvas.height != pixels_high { canvas.height = pixels_high }

  pen = canvas.get_context("2d") else panic("this browser has no 2D canvas")
  (scale, corner) = (F64(picture.pixels_wide) / picture.shot.span, picture.shot.corner)
  pen.set_transform(scale, 0, 0, scale, -corner.x * scale, -corner.y * scale)
  pen.clear_rect(0, 0, width, height)
  pen.global_alpha = 1
  pen.line_cap = :round
  pen.line_join = :round
  pen
}
