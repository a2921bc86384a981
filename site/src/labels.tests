import test_tabs { BrowserTab, TestColor, css }
import ./camera { Camera }
import ./helpers { finished_replay, stage_width }
import ./level { Level }
import ./picking
import ./record { Outcome, Record }
import ./scene { Hunt }
import ./storm { StoneIndex }
import ./violation { Kind }

fn answered(saved: Record, pick: StoneIndex) -> Review {
  var history = copy saved
  hunt = Hunt.next(edit history)
  hunt.answer(pick, edit history)
}

fn at_end(review: Review, framing: Framing) -> Sheet {
  at(review, F64(replay.last_tick(review.round)), framing, framing)
}

test "when a replay ends, each thing has its label, and no label hides a stone or a ring" (
  seed: u32,
  level: Level,
  pick: StoneIndex,
  width: u8,
) {
  set_time_limit(120s)
  outcomes = Kind.all.map(kind => Outcome { kind, level, is_caught: false })
  review = answered(Record { seed, outcomes }, pick)
  picked = review.round.flights[pick][replay.last_tick(review.round)].position
  for pixels_wide in [288, 366, 288 + 4 * Int(width)] {
    for camera in [replay.close_up(review.round), Camera {}] {
      framing = Framing { camera, pixels_wide }
      var expected: List<Topic> = [:cheat, :honest, :began]
      if review.round.violation.kind() == :early_turn { expected.push(:contact) }
      if not review.is_catch() and camera.sees(picked) { expected.push(:pick) }

      shown = at_end(review, framing).labels
      expect shown.map(label => label.topic) == expected
      for label in shown {
        expect shown.all(it => {
          label.nearest_to(it.subject).distance_to(it.subject) > radius / framing.pixel()
        })
      }
    }
  }
}

test "a ring has no label before it's drawn" {
  review = answered(Record { seed: 5 }, 0)
  framing = Framing { camera: Camera {}, pixels_wide: 876 }
  for (ticks, rings) in [(0, 0), (10, 1), (48, 2)] {
    shown = at(review, F64(review.round.violation.start + ticks), framing, framing).labels
    expect shown.count(label => label.topic is :began | :contact) == rings
  }
}

fn is_ink_of(topic: Topic, color: TestColor) -> Bool {
  match topic {
    :cheat => color.r > 180 and color.g < 150
    :honest | :contact => color.r < 130 and color.g > 170
    :began => color.r > 180 and color.b > 180
    :pick => color.r > 180 and color.g > 150 and color.b < 150
  }
}

// There's a dark edge, and letters of the right color along the middle.
fn is_painted(tab: BrowserTab, label: Label) -> Bool {
  middle = label.middle()
  row = List.filled_by(30, i => tab.color_at(css("#hail"), middle.x + F64(i - 15), middle.y + 1.0))
  edge = tab.color_at(css("#hail"), middle.x, F64(label.top) + 1.0)
  edge.a > 200 and edge.g < 70 and row.any(color => is_ink_of(label.topic, color))
}

test "the page paints an early turn's five labels, and a wrong angle's white ring has one"
    with test_tabs {
  set_time_limit(120s)
  (seed, topics) = each(
    (u32(5), [Topic.cheat, :honest, :began, :contact, :pick].list()),
    (u32(6), [Topic.cheat, :honest, :began].list()),
  )
  (across, down) = each((1280, 800), (390, 660))
  tab = finished_replay(Record { seed }, 3, across, down)
  third = picking.lineup(answered(Record { seed }, 0).round.flights)[2]
  review = answered(Record { seed }, third)
  framing = Framing { camera: replay.close_up(review.round), pixels_wide: stage_width(tab) }
  shown = at_end(review, framing).labels
  expect shown.filter(label => is_painted(tab, label)).map(label => label.topic) == topics
}
