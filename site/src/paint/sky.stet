// What's behind the citadel. It's dim and it never moves, so that all the eye follows is hail.
import browser
import random { Rng }
import ../citadel { height, width }
import ../dice { roll }
import ../vector { Vector }
import ./shapes { Pen, at, fade_down, fill_disc, fill_shape, glow, trace }

pub fn paint(pen: Pen, edit rng: Rng) {
  pen.fill_style = fade_down(pen, 0.0, height, ["#050a1c", "#0a1634", "#12294f", "#1f4a6e"])
  pen.fill_rect(0, 0, width, height)
  stars(pen, edit rng)
  aurora(pen, edit rng, "64 224 178", roll(edit rng, 220.0, 280.0))
  aurora(pen, edit rng, "138 110 255", roll(edit rng, 130.0, 190.0))
  mountains(pen, edit rng, 470.0, "#16305a")
  glow(pen, at(width / 2.0, 480.0), 430.0, "90 170 255", 0.22)
  mountains(pen, edit rng, 590.0, "#0f2447")
}

fn stars(pen: Pen, edit rng: Rng) {
  for _ in 0..150 {
    place = at(roll(edit rng, 0.0, width), roll(edit rng, 0.0, 460.0))
    fill_disc(pen, place, roll(edit rng, 0.4, 1.0), "rgb(200 220 255 / {roll(edit rng, 0.1, 0.5)})")
  }
}

// A curtain of thin rays, which stand on a wavy hem.
fn aurora(pen: Pen, edit rng: Rng, rgb: Str, hem: F64) {
  (phase, tilt) = (roll(edit rng, 0.0, 6.0), roll(edit rng, -0.14, 0.14))
  pen.save()
  pen.global_composite_operation = :lighter
  pen.fill_style = fade_down(pen, -1.0, 0.0, [
    "rgb({rgb} / 0)",
    "rgb({rgb} / 0.012)",
    "rgb({rgb} / 0.03)",
    "rgb({rgb} / 0.06)",
    "rgb({rgb} / 0)",
  ])
  for ray in -4..240 {
    x = F64(ray) * 4.0
    wave = 42.0 * (x / 150.0 + phase).sin() + 14.0 * (x / 53.0 + 2.0 * phase).sin()
    pen.save()
    pen.global_alpha = 0.6 + 0.4 * (x / 110.0 + 3.0 * phase).sin()
    pen.translate(x, hem + wave + tilt * (x - width / 2.0))
    pen.scale(1, roll(edit rng, 130.0, 200.0))
    pen.fill_rect(0, -1, roll(edit rng, 10.0, 22.0), 1)
    pen.restore()
  }

  pen.restore()
}

fn mountains(pen: Pen, edit rng: Rng, foot: F64, color: Str) {
  var ridge: List<Vector> = [at(-60.0, height)]
  for i in 0..=18 {
    rise = if i % 2 == 0 { roll(edit rng, 0.0, 35.0) } else { roll(edit rng, 45.0, 115.0) }
    ridge.push(at(F64(i) * 60.0 - 60.0 + roll(edit rng, -18.0, 18.0), foot - rise))
  }

  ridge.push(at(width + 60.0, height))
  fill_shape(pen, ridge, color)

  // Each peak catches a little light on its left.
  for i in 2..ridge.size - 1 by 2 {
    foot_of_spur = at(ridge[i].x + roll(edit rng, -16.0, 10.0), foot + 30.0)
    trace(pen, [ridge[i - 1], ridge[i], foot_of_spur])
    pen.fill_style =
      fade_down(pen, ridge[i].y, foot, ["rgb(150 200 255 / 0.13)", "rgb(150 200 255 / 0)"])
    pen.fill()
  }
}
