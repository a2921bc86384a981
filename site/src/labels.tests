import test_tabs { BrowserTab, TestColor, css }
import ./camera { Camera }
import ./helpers { all_missed_at, finished_replay, next_round, stage_width }
import ./level { Level }
import ./picking
import ./record { Record }
import ./scene { Hunt }
import ./storm { StoneIndex }

fn answered(saved: Record, pick: StoneIndex, clock: F64 = 780.0) -> Review {
  var history = copy saved
  hunt = Hunt.next(edit history)
  hunt.answer(pick, clock, edit history)
}

fn at_end(review: Review, framing: Framing) -> Sheet {
  at(review, F64(replay.last_tick(review.round)), framing, lay_out(review, framing))
}

fn expect_labelled(review: Review, widths: [Int]) {
  pick = review.answer?.pick else panic("it was answered")
  picked = review.round.flights[pick][replay.last_tick(review.round)].position
  for pixels_wide in widths {
    for framing in [
      replay.close_up(review.round, pixels_wide),
      replay.whole_scene(review.round, pixels_wide),
    ] {
      var expected = List<Topic>()
      if framing.parting.is_moved() {
        expected.push(if framing.parting.drift == 0.0 { :moved } else { :spread })
      }

      expected.extend([:cheat, :honest])
      if review.round.violation.kind() == :early_turn { expected.push(:contact) }
      expected.push(:began)
      if not review.is_catch() and framing.camera.sees(picked) { expected.push(:pick) }

      shown = at_end(review, framing).labels
      expect shown.map(label => label.topic) == expected
      for subject in shown.filter_map(label => label.subject) {
        expect not shown.any(label => label.covers(subject))
      }
    }
  }
}

test "when a replay ends, each thing has its label, and no label hides a stone or a ring" (
  seed: u32,
  level: Level,
  pick: StoneIndex,
  width: u8,
) {
  set_time_limit(120s)
  expect_labelled(answered(all_missed_at(level, seed), pick), [288, 366, 288 + 4 * Int(width)])
}

test "a cheat that was picked too soon has room for both its labels" (seed: u32, level: Level) {
  set_time_limit(120s)
  saved = all_missed_at(level, seed)
  review = answered(saved, next_round(saved).culprit, clock: 0.0)
  expect not review.is_catch()
  expect_labelled(review, [288, 366, 876])
}

test "on the narrowest stage, the note leaves room for the green ring's label and the pick" {
  (seed, level, pick) = each((4, 4, 2), (39002, 1, 6))
  expect_labelled(answered(all_missed_at(Level(level), u32(seed)), StoneIndex(pick)), [288])
}

test "a ring has no label before it's drawn" {
  review = answered(Record { seed: 5 }, 0)
  framing = Framing { camera: Camera {}, pixels_wide: 876 }
  for (ticks, rings) in [(0, 0), (10, 1), (48, 2)] {
    clock = F64(review.round.violation.start + ticks)
    shown = at(review, clock, framing, lay_out(review, framing)).labels
    expect shown.count(label => label.topic is :began | :contact) == rings
  }
}

fn is_ink_of(topic: Topic, color: TestColor) -> Bool {
  match topic {
    :cheat => color.r > 180 and color.g < 150
    :honest | :contact => color.r < 130 and color.g > 170
    :began | :moved | :spread => color.r > 180 and color.b > 180
    :pick => color.r > 180 and color.g > 150 and color.b < 150
  }
}

// There's a dark edge, and letters of the right color along the first line.
fn is_painted(tab: BrowserTab, label: Label) -> Bool {
  middle = label.middle()
  row = List.filled_by(
    30,
    i => tab.color_at(css("#hail"), middle.x + F64(i - 15), F64(label.top) + 11.0),
  )
  edge = tab.color_at(css("#hail"), middle.x, F64(label.top) + 1.0)
  edge.a > 200 and edge.g < 70 and row.any(color => is_ink_of(label.topic, color))
}

test "the page labels the rings, and says how the paths were parted if they were" with test_tabs {
  set_time_limit(120s)
  (seed, topics) = each(
    (u32(1), [Topic.moved, :cheat, :honest, :began].list()),
    (u32(4), [Topic.moved, :cheat, :honest, :began].list()),
    (u32(5), [Topic.spread, :cheat, :honest, :contact, :began, :pick].list()),
    (u32(6), [Topic.cheat, :honest, :began].list()),
  )
  (across, down) = each((1280, 800), (390, 660))
  tab = finished_replay(Record { seed }, 3, across, down)
  third = picking.lineup(answered(Record { seed }, 0).round.flights)[2]
  review = answered(Record { seed }, third)
  shown = at_end(review, replay.close_up(review.round, stage_width(tab))).labels
  expect shown.filter(label => is_painted(tab, label)).map(label => label.topic) == topics
}
