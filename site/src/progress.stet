// What the browser remembers between visits.
import json { Json }
import storage
import ./rules/crossing { Crossing }
import ./rules/voyage { crossings }

// Crossings are saved by name, so that adding one doesn't shift the records of the others.
data Saved { crossing: Text = "", best_turns: Map<Text, Int> = Map(), has_sound: Bool = true }
Saved is Json

live saved = storage.slot("voyage", Saved {})
pub live has_sound = @saved.value.has_sound

pub fn toggle_sound() { @saved.change(it => it.has_sound = not it.has_sound) }

pub fn last_index() -> Int {
  crossings.find_where(it => it.name == @saved.value.crossing) else 0
}

pub fn best_turns(of: Crossing) -> Int? { @saved.value.best_turns.get(of.name) }

pub fn record_visit(name: Str) { @saved.change(it => it.crossing = name) }

pub fn record_rally(name: Str, turns: Int) {
  @saved.change(it => it.best_turns[name] = min(turns, it.best_turns.get(name) else turns))
}
