// A few quiet sounds, all made of fading tones.
import ./progress
import ./rules/incident { Incident }
import ./rules/rally { Move }
import ./speaker { Speaker, Tone }

pub fn start_of_turn(move: Move) {
  match move {
    :swing(_) => chime([620.0], seconds: 0.09, loudness: 0.25)
    :wedge(_) => chime([210.0], seconds: 0.1, loudness: 0.25)
    :step(_) => chime([130.0], seconds: 0.07, loudness: 0.1)
    :wait => {}
  }
}

pub fn end_of_turn(incident: Incident) {
  if not incident.rolled.is_empty() { chime([82.0], seconds: 0.25, loudness: 0.14) }
  if incident.rolled.has(:trolley) { chime([2640.0, 3140.0], seconds: 0.15, loudness: 0.012) }
  match incident.touch {
    :table => chime([1180.0], seconds: 0.06, loudness: 0.2)
    :sleepers_bat => chime([520.0], seconds: 0.09, loudness: 0.25)
    :players_bat => chime([700.0], seconds: 0.05, loudness: 0.1)
    :piano(_) => chime([233.1, 293.7, 349.2], seconds: 1.4, loudness: 0.09)
    :fault => chime([330.0, 247.0], seconds: 0.4, loudness: 0.09)
    :nothing => {}
  }

  if incident.is_finish {
    chime([349.2, 440.0, 523.3, 698.5], seconds: 2.0, loudness: 0.07)
  }
}

fn chime(frequencies: [F64], seconds: F64 = 1.0, loudness: F64 = 0.1) {
  if not progress.has_sound { return }
  for i, frequency in frequencies {
    Speaker.play(Tone { frequency, seconds, loudness, delay: F64(i) * 0.09 })
  }
}
