import ./dealer
import ./helpers { all_missed_at, next_round }
import ./level { Level }
import ./record { Record }
import ./replay { Framing }
import ./violation { Kind }

fn framings(dealt: Round, widths: [Int]) -> List<Framing> {
  widths.flat_map(width => [replay.close_up(dealt, width), replay.whole_scene(dealt, width)].list())
}

// Each path's eight marks, in pixels.
fn marks(dealt: Round, framing: Framing) -> (List<Vector>, List<Vector>) {
  ticks = List.filled_by(8, i => dealt.violation.start + 6 * (i + 1))
  (
    ticks.map(tick => framing.on_screen(framing.on_honest_path(dealt, F64(tick)))),
    ticks.map(tick => framing.on_screen(dealt.false_flight()[tick].position)),
  )
}

// A hollow mark is 11 pixels wide, and a full one 9.
fn are_apart(some_marks: [Vector], others: [Vector]) -> Bool {
  some_marks.all(mark => others.all(other => mark.distance_to(other) > 10.0))
}

test "a path that's moved hides no mark, and one that stays has parted by halfway" (
  seed: u32,
  kind: Kind,
  level: Level,
  width: u8,
) {
  set_time_limit(120s)
  dealt = dealer.deal(seed, kind, level)
  for framing in framings(dealt, [288, 366, 288 + 4 * Int(width)]) {
    (real, fake) = marks(dealt, framing)
    first = if framing.parting.is_moved() { 0 } else { 3 }
    expect are_apart(real[first..], fake) and are_apart(fake[first..], real)
    expect real.all(mark => mark.distance_to(fake[7]) > 9.0 / framing.pixel() + 5.0)
    expect framing.parting.honest_path(dealt).all(point => framing.camera.sees(point))
    if kind == :wrong_angle { expect framing.parting.drift == 0.0 }
  }
}

test "paths whose later marks are all a stone's width and more from the other path stay put" (
  seed: u32,
  level: Level,
) {
  set_time_limit(120s)
  dealt = dealer.deal(seed, :wrong_angle, level)
  (real, fake) = (judged_path(dealt, dealt.honest), judged_path(dealt, dealt.false_flight()))
  is_clear = real[24..].all(a => fake.all(b => a.distance_to(b) > 18.0))
    and fake[24..].all(a => real.all(b => a.distance_to(b) > 18.0))
  if is_clear { expect replay.close_up(dealt, 876).parting == Parting {} }
}

test "a bold wrong angle stays where it is, near or far and on any screen" {
  dealt = next_round(Record { seed: 6 })
  expect framings(dealt, [288, 366, 876]).all(framing => not framing.parting.is_moved())
}

test "an early turn's honest path that goes straight down and up is opened out" {
  dealt = next_round(Record { seed: 5 })
  for width in [288, 366, 876] {
    (real, _) = marks(dealt, replay.close_up(dealt, width))
    expect are_apart(real[..1], real[3..])
  }
}

test "the camera stands back for a long, flat path, whichever way that's then moved" {
  (seed, level) = each((4404, 9), (21302, 7))
  dealt = next_round(all_missed_at(Level(level), u32(seed)))
  for width in [288, 366] {
    framing = replay.close_up(dealt, width)
    expect framing.camera.span < 960.0
    expect framing.parting.honest_path(dealt).all(point => framing.camera.sees(point))
  }
}
