// Calls the machinist back when a wait is over.
import browser
import storage

live choice = storage.slot("close-bore-chime", true)
pub live is_on = @choice.value

var audio: AudioContext? = none
var is_blocked = false

// The chime is on, but the browser won't let it sound.
pub live is_silenced = @is_on and @is_blocked

// A browser allows no sound on a page that hasn't been touched since it loaded.
task follow_the_browser {
  run while @audio is some(context)

  document.on_click(_ => ask_to_sound(context), capture: true)
  document.on_pointerup(_ => ask_to_sound(context), capture: true)
  document.on_keydown(_ => ask_to_sound(context), capture: true)

  // Sound that's allowed can still take a moment to start.
  await sleep(250ms)
  loop {
    @is_blocked = not can_sound()
    _ = await context.next_statechange()
  }
}

action ask_to_sound(context: AudioContext) {
  overlap if running

  // If it's refused, the notice stays.
  if not can_sound() {
    await context.resume() catch _ {}
  }
}

pub fn turn(on_or_off: Bool) { @choice.set(on_or_off) }

// Some browsers only allow sound that was set up during a click, so call this as a wait starts.
pub fn prepare() {
  if @audio is none and window.supports("AudioContext") { @audio = AudioContext() }
}

fn can_sound() -> Bool { @audio is some(context) and context.state == :running }

pub fn ring() {
  // A browser would save up a chime that it can't sound, and play it later.
  claim before Bell.ring() { last can_sound() returned true }

  if @is_on and can_sound() { Bell.ring() }
}

// It's a port so that a test can count the chimes.
pub port Bell {
  ring()
}

pub data Loudspeaker {}

pub Loudspeaker is Bell {
  fn ring(self) { sound() }
}

fn sound() {
  context = @audio else return
  strike(context, 880.0, context.current_time)
  strike(context, 1318.5, context.current_time + 0.25)
}

fn strike(context: AudioContext, frequency: F64, start: F64) {
  tone = OscillatorNode(context, frequency: frequency, type: :sine)
  volume = GainNode(context)
  volume.gain.set_value_at_time(0.25, start)
  volume.gain.exponential_ramp_to_value_at_time(0.001, start + 1.2)
  tone.connect(volume)
  volume.connect(context.destination)
  tone.start(start)
  tone.stop(start + 1.2)
}
