import browser
import ./motion
import ./replay
import ./tune

const seconds_between_notes = 0.09

pub var is_on = false

// A browser allows sound only after a click, so this is made when the sound is turned on.
var audio: AudioContext? = none

pub fn toggle() {
  @is_on = not @is_on
  if @audio is none and window.supports("AudioContext") { @audio = AudioContext() }
}

// Plays a row's notes if its marbles were weighed between these two times.
pub fn accompany(from: F64, to: F64) {
  row = (to - motion.tipped).floor()
  if not @is_on or from - motion.tipped >= row { return }
  for place, hertz in tune.notes(replay.descent, row.to_int() else return) {
    ring(hertz, F64(place) * seconds_between_notes)
  }
}

fn ring(hertz: F64, delay: F64) {
  context = @audio else return
  start = context.current_time + delay
  tone = OscillatorNode(context, frequency: hertz, type: :triangle)
  volume = GainNode(context)
  volume.gain.set_value_at_time(0.14, start)
  volume.gain.exponential_ramp_to_value_at_time(0.001, start + 0.5)
  tone.connect(volume)
  volume.connect(context.destination)
  tone.start(start)
  tone.stop(start + 0.5)
}
