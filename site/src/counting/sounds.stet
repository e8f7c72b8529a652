// Sounds for someone whose eyes are at the microscope.
import browser

var is_on = false

// A browser allows sound only after a click or a key press, so this is made for the first note.
var audio: AudioContext? = none

pub view SoundSwitch() {
  <label>
    <input type="checkbox" role="switch" checked={edit @is_on}/>
    "Tick at each grain, and chime at the minimum"
  </label>
}

pub table Sound | hertz: F64 | seconds: F64 {
  grain         | 880.0      | 0.06
  taken_back    | 220.0      | 0.15
  enough        | 1320.0     | 1.5
}

pub fn play(sound: Sound) {
  if not @is_on { return }
  if @audio is none and window.supports("AudioContext") { @audio = AudioContext() }
  context = @audio else return
  (start, end) = (context.current_time, context.current_time + sound.seconds)
  (tone, volume) =
    (OscillatorNode(context, frequency: sound.hertz, type: :triangle), GainNode(context))
  volume.gain.set_value_at_time(0.2, start)
  volume.gain.exponential_ramp_to_value_at_time(0.001, end)
  tone.connect(volume)
  volume.connect(context.destination)
  tone.start(start)
  tone.stop(end)
}
