// The page's sounds, which are all made on the spot.
import browser
import storage
import ./clatter { Chime }

live muted = storage.slot("muted", false)
pub live is_muted = @muted.value

var audio: AudioContext? = none

pub fn toggle() {
  @muted.set(not @is_muted)
  wake()
}

// A browser allows sound only after a click or a key press, so this is called from one.
pub fn wake() {
  if @audio is none and window.supports("AudioContext") { @audio = AudioContext() }
}

// A slow replay's chimes are an octave lower, and ring for longer.
pub fn play(chimes: [Chime], is_slow: Bool = false) {
  (octave, seconds) = if is_slow { (0.5, 1.2) } else { (1.0, 0.3) }
  for chime in chimes {
    ring(chime.pitch * octave, 0.16 * chime.loudness, seconds, pan: chime.pan)

    // An overtone that's out of tune, and soon gone, is what makes it sound like ice.
    ring(chime.pitch * octave * 2.76, 0.09 * chime.loudness, seconds / 5.0, pan: chime.pan)
  }
}

pub fn announce(is_catch: Bool) {
  notes: List<F64> = if is_catch { [523.3, 659.3, 784.0, 1046.5] } else { [293.7, 220.0] }
  for i, pitch in notes { ring(pitch, 0.12, 0.7, delay: 0.09 * F64(i)) }
}

fn ring(pitch: F64, volume: F64, seconds: F64, pan: F64 = 0.0, delay: F64 = 0.0) {
  context = @audio else return
  if @is_muted { return }

  start = context.current_time + delay
  tone = OscillatorNode(context, frequency: pitch, type: :sine)
  envelope = GainNode(context, gain: 0.0)
  side = StereoPannerNode(context, pan: pan)
  envelope.gain.set_value_at_time(0.0, start)
  envelope.gain.linear_ramp_to_value_at_time(volume, start + 0.002)
  envelope.gain.exponential_ramp_to_value_at_time(0.0001, start + seconds)
  tone.connect(envelope)
  envelope.connect(side)
  side.connect(context.destination)
  tone.start(start)
  tone.stop(start + seconds)
}
