import browser
import random
import ./paint/hail
import ./paint/scenery
import ./physics { storm_ticks, ticks_a_second }
import ./storm

fn animate(canvas: HTMLCanvasElement) {
  pen = canvas.get_context("2d") else return
  pen.line_cap = :round
  pen.line_join = :round
  var rng = random.new(Random.below(1_000_000))
  honest = storm.generate(edit rng)
  first_frame = await Window.next_frame()
  loop {
    seconds = (await Window.next_frame() - first_frame) / 1000.0
    scenery.paint(pen, honest.citadel)
    hail.paint(pen, honest.flights, (seconds * F64(ticks_a_second)).floor_mod(F64(storm_ticks)))
  }
}

view Page() {
  <main>
    <h1>"The Impossible Hailstone"</h1>
    <canvas
      width="960"
      height="720"
      role="img"
      aria-label="Hail falls on an ice citadel"
      on.mount={await animate(element)}
    ></canvas>
  </main>
}
