// The labels that are on the stage at one moment. Everything here is in the screen's pixels.
import ./vector { Vector }

// The stage's corners are rounded, so labels keep this far from its edges.
const inset = 5

// Those that come first get first choice of a place.
pub table Topic | text: Str                    | font_size: Int {
  cheat         | "the cheat"                  | 13
  honest        | "honest path"                | 13
  contact       | "should have\nmet the ice"   | 11
  began         | "cheating began"             | 11
  moved         | "Honest path moved aside"    | 12
  spread        | "Honest path spread in time" | 12
  pick          | "your pick"                  | 13
}

pub fn Topic.line_height(self) -> Int { @font_size + 2 }
pub fn Topic.height(self) -> Int { @text.lines().size * @line_height() + 6 }

pub fn Topic.width(self) -> Int {
  letters = @text.lines().map(line => line.size).max() else 0
  letters * @font_size * 6 / 10 + 14
}

pub data Disc { center: Vector, radius: F64 }

// `subject` is the stone, ring or mark that the label is about. A note on the whole picture has
// none.
pub data Label { topic: Topic, left: Int, top: Int, width: Int, height: Int, subject: Disc? }

pub fn Label.middle(self) -> Vector {
  Vector { x: F64(@left) + F64(@width) / 2.0, y: F64(@top) + F64(@height) / 2.0 }
}

pub fn Label.nearest_to(self, point: Vector) -> Vector {
  Vector {
    x: point.x.clamp(F64(@left), F64(@left + @width)),
    y: point.y.clamp(F64(@top), F64(@top + @height)),
  }
}

pub fn Label.covers(self, disc: Disc) -> Bool {
  @nearest_to(disc.center).distance_to(disc.center) < disc.radius
}

pub fn Label.is_clear_of(self, other: Label, gap: Int) -> Bool {
  other.left - (@left + @width) >= gap
    or @left - (other.left + other.width) >= gap
    or other.top - (@top + @height) >= gap
    or @top - (other.top + other.height) >= gap
}

pub type Sheet {
  pub readonly width: Int,
  pub readonly height: Int,
  pub readonly labels: List<Label> = [],
}
  // No label is cut off.
  claim every label in @labels {
    0 <= label.left
      and label.left + label.width <= @width
      and 0 <= label.top
      and label.top + label.height <= @height
  }
  // No label covers another.
  claim every later, b in @labels {
    every a in @labels[..later] {
      a.left + a.width <= b.left
        or b.left + b.width <= a.left
        or a.top + a.height <= b.top
        or b.top + b.height <= a.top
    }
  }

pub fn Sheet.new(width: Int, height: Int) -> Sheet { Sheet { width, height } }

// The label whose middle is as near to this one as the stage's edges allow.
pub fn Sheet.label_at(self, topic: Topic, middle: Vector, subject: Disc?) -> Label {
  (width, height) = (min(topic.width(), max(@width - 2 * inset, 0)), topic.height())
  Label {
    topic,
    left: edge_for(middle.x, width, @width),
    top: edge_for(middle.y, height, @height),
    width,
    height,
    subject,
  }
}

fn edge_for(middle: F64, length: Int, room: Int) -> Int {
  (middle - F64(length) / 2.0).round().to_int_clamped(inset, max(inset, room - inset - length))
}

pub fn Sheet.has_room_for(self, label: Label, gap: Int) -> Bool {
  0 <= label.left <= @width - label.width
    and 0 <= label.top <= @height - label.height
    and @labels.all(other => label.is_clear_of(other, gap))
}

// A label that has no room is left out.
pub fn Sheet.add(edit self, label: Label) {
  if @has_room_for(label, 0) { @labels.push(label) }
}
