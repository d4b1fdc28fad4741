// A few quiet sounds, all made of fading tones.
import browser
import ./progress
import ./rules/incident { Incident }
import ./rules/rally { Move }

// A browser allows sound only after a click or a key press, so this is made for the first tone.
var audio: AudioContext? = none

pub fn start_of_turn(move: Move) {
  match move {
    :swing(_) => tone(620.0, seconds: 0.09, loudness: 0.25)
    :wedge(_) => tone(210.0, seconds: 0.1, loudness: 0.25)
    :step(_) => tone(130.0, seconds: 0.07, loudness: 0.1)
    :wait => {}
  }
}

pub fn end_of_turn(incident: Incident) {
  if not incident.rolled.is_empty() { tone(82.0, seconds: 0.25, loudness: 0.14) }
  if incident.rolled.has(:trolley) { chime([2640.0, 3140.0], seconds: 0.15, loudness: 0.012) }
  match incident.touch {
    :table => tone(1180.0, seconds: 0.06, loudness: 0.2)
    :sleepers_bat => tone(520.0, seconds: 0.09, loudness: 0.25)
    :players_bat => tone(700.0, seconds: 0.05, loudness: 0.1)
    :piano(_) => chime([233.1, 293.7, 349.2], seconds: 1.4, loudness: 0.09)
    :fault => chime([330.0, 247.0], seconds: 0.4, loudness: 0.09)
    :nothing => {}
  }

  if incident.is_finish {
    chime([349.2, 440.0, 523.3, 698.5], seconds: 2.0, loudness: 0.07)
  }
}

fn chime(frequencies: [F64], seconds: F64 = 1.0, loudness: F64 = 0.1) {
  for i, frequency in frequencies {
    tone(frequency, seconds: seconds, loudness: loudness, delay: F64(i) * 0.09)
  }
}

fn tone(frequency: F64, seconds: F64 = 0.1, loudness: F64 = 0.1, delay: F64 = 0.0) {
  if not progress.has_sound { return }
  if @audio is none and window.supports("AudioContext") { @audio = AudioContext() }
  context = @audio else return
  start = context.current_time + delay
  wave = OscillatorNode(context, frequency: frequency, type: :triangle)
  fade = GainNode(context)
  fade.gain.set_value_at_time(loudness, start)
  fade.gain.exponential_ramp_to_value_at_time(0.0005, start + seconds)
  wave.connect(fade)
  fade.connect(context.destination)
  wave.start(start)
  wave.stop(start + seconds)
}
