// Keeps the best scores, the crossing that you're on and the sound setting in the browser. The
// rallies themselves are kept by rallies.stet.
import json { Json }
import storage
import ./rules/crossing { Crossing }
import ./rules/voyage { crossings }

// Crossings are saved by name, so that adding one doesn't shift the records of the others.
// Helped rallies have scores of their own, so they can neither earn a full star nor replace one.
data SavedProgress {
  crossing: Text = "",
  best_turns: Map<Text, Int> = Map(),
  has_sound: Bool = true,
  best_helped_turns: Map<Text, Int> = Map(),
}

SavedProgress is Json

pub table Star | sign: Str {
  full         | "★"
  hollow       | "☆"
}

fn SavedProgress.star(self, name: Str, fewest: Int) -> Star? {
  if @best_turns.get(name) is some(turns) and turns <= fewest { return :full }
  if @best_helped_turns.get(name) is some(turns) and turns <= fewest { return :hollow }
  none
}

fn SavedProgress.record(edit self, name: Str, turns: Int, is_helped: Bool) {
  claim every fewest: Int {
    (before, after) = ((old self).star(name, fewest), @star(name, fewest))
    if turns > fewest or before == :full {
      after == before
    } else {
      after == (if is_helped { Star.hollow } else { Star.full })
    }
  }

  // No crossing loses a full star, and help never earns one.
  claim every crossing: Text {
    every fewest: Int {
      (had_one, has_one) =
        ((old self).star(crossing, fewest) == :full, @star(crossing, fewest) == :full)
      if had_one or is_helped or crossing != name { has_one == had_one }
    }
  }

  edit scores = if is_helped { @best_helped_turns } else { @best_turns }
  scores[name] = min(turns, scores.get(name) else turns)
}

live saved = storage.slot("voyage", SavedProgress {})
pub live has_sound = @saved.value.has_sound

pub fn toggle_sound() { @saved.change(it => it.has_sound = not it.has_sound) }

pub fn last_index() -> Int {
  crossings.find_where(it => it.name == @saved.value.crossing) else 0
}

pub fn best_turns(of: Crossing) -> Int? {
  alone = @saved.value.best_turns.get(of.name)
  helped = @saved.value.best_helped_turns.get(of.name) else return alone
  min(helped, alone else helped)
}

pub fn star(of: Crossing) -> Star? { @saved.value.star(of.name, of.fewest_turns()) }

pub fn record_visit(name: Str) { @saved.change(it => it.crossing = name) }

pub fn record_rally(name: Str, turns: Int, is_helped: Bool) {
  @saved.change(it => it.record(name, turns, is_helped))
}
