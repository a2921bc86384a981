// All that stands still.
import random
import ../citadel { Citadel }
import ./fortress
import ./shapes { Pen }
import ./sky

// The ornaments are seeded by the citadel's shape, so it looks the same each time that it's
// painted.
pub fn paint(pen: Pen, citadel: Citadel) {
  var rng = random.new(citadel.buildings.sum(building => building.eaves).bits())
  sky.paint(pen, edit rng)
  fortress.paint(pen, citadel, edit rng)
}
