// Keeps each crossing's rally in the browser.
import json { Json }
import ./rules/logbook { Logbook }
import ./rules/rally { Move, Rally }

// The positions aren't saved. They're played again, so only what the rules allow can come back.
// Older builds know only `first_helped`, so it's still written for a tab that has one open.
data Kept { moves: List<Move>, turn: Int, first_helped: Int? = none, helped: List<Int>? = none }
Kept is Json { is_saved = true }

// An older save doesn't say which moves after the first were helped, so any might have been.
// It's none if the save is spoiled.
fn Kept.helped_moves(self) -> List<Int>? {
  if @helped is some(helped) { return helped }
  first = @first_helped else return some([])
  if not (0 <= first < @moves.size) { return none }
  List.filled_by(@moves.size - first, later => first + later)
}

fn to_text(log: Logbook) -> Text {
  json.encode(Kept {
    moves: log.moves,
    turn: log.turn,
    first_helped: log.helped.min(),
    helped: log.helped,
  })
}

// It's none if the save is spoiled.
fn try_from_text(start: Rally, text: Str) -> Logbook? {
  kept = try json.try_decode<Kept>(text)
  Logbook.replayed(start, kept.moves, kept.turn, helped: try kept.helped_moves())
}

fn from_text(start: Rally, text: Str) -> Logbook {
  claim result.pages[0] == start

  try_from_text(start, text) else Logbook(start)
}

pub proof fn a_rally_comes_back_as_it_was_left(log: Logbook) {
  claim from_text(log.pages[0], to_text(log)) == log
}

// A rally that the browser wouldn't save, and what it had saved for that crossing at the time.
data Unsaved { text: Text, in_place_of: Text? }

var unsaved = Map<Text, Unsaved>()
pub live are_all_saved = @unsaved.is_empty()

pub const key_prefix = "rally/"

// Each has its own key, so that neither damage to one nor another tab's save can cost the rest.
fn key_for(crossing: Str) -> Text { "{key_prefix}{crossing}" }

pub fn keep(crossing: Str, log: Logbook) {
  (key, text) = (key_for(crossing), to_text(log))
  if Storage.set(:local, key, text) {
    _ = @unsaved.swap_remove(key)
  } else {
    @unsaved[key] = Unsaved { text, in_place_of: Storage.get(:local, key) }
  }
}

pub fn reopen(crossing: Str, start: Rally) -> Logbook {
  key = key_for(crossing)
  saved = Storage.get(:local, key)

  // If another tab has saved since, that's the later change.
  if @unsaved.get(key) is some(held) and held.in_place_of == saved {
    return from_text(start, held.text)
  }

  from_text(start, saved else return Logbook(start))
}

// What another tab or visit has saved in place of this rally. An erased or spoiled save isn't one.
pub fn successor_to(crossing: Str, log: Logbook) -> Logbook? {
  claim if result is some(kept) { kept != log and kept.pages[0] == log.pages[0] }

  key = key_for(crossing)
  saved = try Storage.get(:local, key)
  if @unsaved.get(key) is some(held) and held.in_place_of == saved { return none }
  _ = @unsaved.swap_remove(key)
  if saved == to_text(log) { return none }

  // An older build writes the same rally in other words.
  kept = try try_from_text(log.pages[0], saved)
  if kept == log { none } else { kept }
}
