// Calls the machinist back when a wait is over.
import browser
import storage

live choice = storage.slot("close-bore-chime", true)
pub live is_on = @choice.value

var audio: AudioContext? = none

pub fn turn(on_or_off: Bool) { @choice.set(on_or_off) }

// Some browsers only allow sound that was set up during a click, so call this as a wait starts.
pub fn prepare() {
  if @audio is none and window.supports("AudioContext") { @audio = AudioContext() }
}

fn can_sound() -> Bool { @audio is some(context) and context.state == :running }

pub fn ring() {
  // A browser would save up a chime that it can't sound, and play it later.
  claim before Bell.ring() { last can_sound() returned true }

  if @is_on { Bell.ring() }
}

// It's a port so that a test can count the chimes.
pub port Bell {
  ring()
}

pub data Loudspeaker {}

pub Loudspeaker is Bell {
  fn ring(self) { sound() }
}

fn sound() {
  prepare()
  context = @audio else return
  strike(context, 880.0, context.current_time)
  strike(context, 1318.5, context.current_time + 0.25)
}

fn strike(context: AudioContext, frequency: F64, start: F64) {
  tone = OscillatorNode(context, frequency: frequency, type: :sine)
  volume = GainNode(context)
  volume.gain.set_value_at_time(0.25, start)
  volume.gain.exponential_ramp_to_value_at_time(0.001, start + 1.2)
  tone.connect(volume)
  volume.connect(context.destination)
  tone.start(start)
  tone.stop(start + 1.2)
}
