// Steps for the page's tests. A test chooses its storms by saving a record before the page opens.
import json
import test_tabs { BrowserTab, css, open_blank_tab, wait }
import ./camera { Camera }
import ./copier { Copier }
import ./dealer
import ./level { Level }
import ./physics { storm_ticks }
import ./record { Outcome, Record }
import ./round { Round }
import ./vector { Vector }
import ./violation { Kind }

// A new player's record. Its first two storms are wrong angles. The first one's cheat wears 2, and
// begins at 1.9 seconds.
pub const fresh = Record { seed: 11 }

// The record after these answers, which are in order for each kind. C is a catch on the first look,
// S is one on the second, and M is a miss. It ends after `storms` of them, or if that isn't given,
// at a kind that has no answer left.
pub fn after_answers(answers: [Text], seed: u32 = 11, storms: Int? = none) -> Record {
  var saved = Record { seed }
  while storms != saved.outcomes.size {
    ticket = saved.next_ticket()
    given = saved.outcomes.count(outcome => outcome.kind == ticket.kind)
    letter = answers[Int(ticket.kind)].bytes.get(given) else break
    _ = saved.add(ticket, letter != 'M', is_second_look: letter == 'S')
  }

  if storms is not none and storms != saved.outcomes.size { panic("the answers ran out") }
  saved
}

pub const all_caught: List<Text> = List.filled(4, "C".repeat(36))
pub const all_missed: List<Text> = List.filled(4, "M".repeat(36))

// With seed 4, these are from a player who catches every early turn, wrong angles up to level 3,
// high rebounds at level 1 and no slow falls.
pub const uneven: List<Text> = ["CMM", "CCMMC", "CCCC", "MMMMM"]

// A made-up record in which every kind has just been missed at `level`. So its next storm is one
// level lower, unless that's 1 already.
pub fn all_missed_at(level: Level, seed: u32) -> Record {
  Record { seed, outcomes: Kind.all.map(kind => Outcome { kind, level, is_caught: false }) }
}

// Saves the record, if there is one, and opens the page. Tabs share their storage unless they name
// different browsers.
pub fn open_with(
  saved: Record?,
  address: Str = "/",
  browser: Str = "tab",
  width: Int = 1280,
  height: Int = 800,
  has_touch: Bool = false,
) -> BrowserTab {
  tab = open_blank_tab(browser: browser)
  if has_touch { tab.add_touch_screen() }
  tab.resize(width, height)
  tab.set_frame_rate(20)
  if saved is some(history) { tab.store(:local, "record", json.encode(history)) }
  tab.visit(address)
  tab
}

// The address of a link to this record's next storm.
pub fn link_to_next(saved: Record) -> Text { "/?storm={saved.next_ticket().recipe().code()}" }

pub fn saved_in(tab: BrowserTab) -> Record {
  json.try_decode<Record>(tab.stored(:local, "record") else "") else panic("no record is saved")
}

pub fn next_round(saved: Record) -> Round {
  ticket = saved.next_ticket()
  dealer.deal(ticket.round_seed(), ticket.kind, ticket.level)
}

pub fn wait_for_freeze() { wait(6700ms) }

// How many ticks of a storm that's still falling have passed.
pub fn clock_of(tab: BrowserTab) -> F64 {
  tab.value(css("progress")).to_float() else panic("the clock isn't a number")
}

// The number that the culprit should wear, which is one more than the stones to its left.
pub fn culprit_number(dealt: Round) -> Int {
  x = dealt.false_flight()[storm_ticks].position.x
  dealt.flights.count(flight => flight[storm_ticks].position.x < x) + 1
}

pub fn innocent_number(dealt: Round) -> Int { culprit_number(dealt) % 9 + 1 }

// Where a point appears through a camera, in a picture of the scene's own size.
pub fn project(shot: Camera, point: Vector) -> Vector {
  (point - shot.corner) * (960.0 / shot.span)
}

// A point of the whole scene, in pixels from the corner of the canvas.
pub fn on_canvas(tab: BrowserTab, point: Vector) -> Vector {
  point * (tab.bounding_box(css("#hail")).width / 960.0)
}

pub const last_look = "This is your last look at this storm."
pub const was_copied = "The link was copied."

// Presses "Copy link". The link is a whole one, but a test's tab is given just what follows the
// host.
pub fn copy_link(tab: BrowserTab) -> Text {
  tab.click("Copy link")
  expect tab.is_visible(was_copied)
  whole = tab.copied()?.strip_prefix("https://") else panic("a whole link was copied")
  "/{whole.cut('/').1 else panic("it has a path")}"
}

pub fn heading(tab: BrowserTab) -> Text { tab.texts(css(".prompt h2")).join("") }

pub fn main_button(tab: BrowserTab) -> Text { tab.texts(css(".prompt .primary")).join("") }

// The last moment of the replay of this record's next storm, once this stone has been picked.
pub fn finished_replay(saved: Record, number: Int, across: Int, down: Int) -> BrowserTab {
  tab = open_with(Record { ..saved, looks_used: 2 }, width: across, height: down)
  tab.press("n")
  tab.press("{number}")
  tab.type("Moment in the replay", "90")
  wait(1100ms)
  tab
}

pub fn stage_width(tab: BrowserTab) -> Int {
  tab.bounding_box(css("#hail")).width.round().to_int_clamped()
}

// A clipboard that copies nothing.
pub data Refusing {}

pub Refusing is Copier {
  fn write(self, _text: Str) -> Copier.write { :refused }
}

pub fn expect_in_window(tab: BrowserTab, target: Str, across: Int, down: Int) {
  box = tab.bounding_box(target)
  expect box.x >= 0.0 and box.x + box.width <= F64(across)
  expect box.y >= -0.5 and box.y + box.height <= F64(down) + 0.5
}
