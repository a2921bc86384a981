// What there is to hear. Like the painter, this is never told which stone is the cheat.
import ./citadel { height, width }
import ./physics { Flight, storm_ticks }

const softest_knock = 45.0

// `loudness` runs from 0 to 1, `pitch` is in hertz, and `pan` runs from -1 on the left to 1.
pub data Chime { loudness: F64, pitch: F64, pan: F64 }

// A pentatonic scale, so that any clatter is in tune. Higher ice rings higher.
const scale = [2093.0, 1760.0, 1568.0, 1318.5, 1174.7, 1046.5, 880.0, 784.0, 659.3, 587.3]

// A chime for each knock after the moment `from`, up to the moment `to`.
pub fn between(flights: [Flight], from: F64, to: F64) -> List<Chime> {
  var chimes = List<Chime>()
  for tick in from.to_int_clamped(0, storm_ticks) + 1..to.to_int_clamped(0, storm_ticks) + 1 {
    for flight in flights {
      knock = flight[tick].knock else continue
      if knock.speed < softest_knock { continue }
      place = flight[tick].position
      chimes.push(Chime {
        loudness: min(knock.speed / 600.0, 1.0),
        pitch: scale[(place.y / height * F64(scale.size)).to_int_clamped(0, scale.size - 1)],
        pan: (1.6 * (place.x / width - 0.5)).clamp(-1.0, 1.0),
      })
    }
  }

  chimes
}
