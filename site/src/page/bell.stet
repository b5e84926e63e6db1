// The oven's bell.
import browser
import ./readout { Status }

// It's a port so that a test can count the rings.
pub port Bell {
  ring()
}

// It rings each time dinner becomes ready, unless the cook is there to serve it.
pub fn follow(before: Status, now: Status, is_cook_on: Bool) {
  if now == :ready and before != :ready and not is_cook_on { Bell.ring() }
}

pub data Speaker {}

pub Speaker is Bell {
  fn ring(self) { sound() }
}

// A browser allows sound only after a click or a key press, so this is made for the first ring.
var audio: AudioContext? = none

fn sound() {
  if @audio is none and window.supports("AudioContext") { @audio = AudioContext() }
  context = @audio else return

  // A bell's overtones aren't whole multiples of its note, and they die away sooner.
  strike(context, frequency: 1760.0, loudness: 0.12, seconds: 2.0)
  strike(context, frequency: 4750.0, loudness: 0.03, seconds: 0.6)
}

fn strike(context: AudioContext, frequency: F64, loudness: F64, seconds: F64) {
  now = context.current_time
  tone = OscillatorNode(context, frequency: frequency)
  volume = GainNode(context)
  volume.gain.set_value_at_time(loudness, now)
  volume.gain.exponential_ramp_to_value_at_time(0.001, now + seconds)
  tone.connect(volume)
  volume.connect(context.destination)
  tone.start(now)
  tone.stop(now + seconds)
}
