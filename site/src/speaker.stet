// Plays tones. It's a port, so that tests can listen in without a real browser.
import browser

pub data Tone { frequency: F64, seconds: F64, loudness: F64, delay: F64 }

pub port Speaker {
  play(tone: Tone)
}

pub data WebAudio {}

pub WebAudio is Speaker {
  fn play(self, tone: Tone) { ring(tone) }
}

// A browser allows sound only after a click or a key press, so this is made for the first tone.
var audio: AudioContext? = none

fn ring(tone: Tone) {
  if @audio is none and window.supports("AudioContext") { @audio = AudioContext() }
  context = @audio else return
  start = context.current_time + tone.delay
  wave = OscillatorNode(context, frequency: tone.frequency, type: :triangle)
  fade = GainNode(context)
  fade.gain.set_value_at_time(tone.loudness, start)
  fade.gain.exponential_ramp_to_value_at_time(0.0005, start + tone.seconds)
  wave.connect(fade)
  fade.connect(context.destination)
  wave.start(start)
  wave.stop(start + tone.seconds)
}
