// Keeps each crossing's rally in the browser.
import json { Json }
import ./rules/logbook { Logbook }
import ./rules/rally { Move, Rally }

// The positions aren't saved. They're played again, so only what the rules allow can come back.
// Older builds know only `first_helped`, so it's still written for a tab that has one open.
data SavedRally {
  moves: List<Move>,
  turn: Int,
  first_helped: Int? = none,
  helped: List<Int>? = none,
}

SavedRally is Json { is_saved = true }

// An older save doesn't say which moves after the first were helped, so any might have been.
// It's none if the save is spoiled.
fn SavedRally.helped_moves(self) -> List<Int>? {
  if @helped is some(helped) { return helped }
  first = @first_helped else return some([])
  if not (0 <= first < @moves.size) { return none }
  List.filled_by(@moves.size - first, later => first + later)
}

fn to_text(log: Logbook) -> Text {
  json.encode(SavedRally {
    moves: log.moves,
    turn: log.turn,
    first_helped: log.helped.min(),
    helped: log.helped,
  })
}

// It's none if the save is spoiled.
fn try_from_text(start: Rally, text: Str) -> Logbook? {
  saved = try json.try_decode<SavedRally>(text)
  Logbook.replayed(start, saved.moves, saved.turn, helped: try saved.helped_moves())
}

fn from_text(start: Rally, text: Str) -> Logbook {
  claim result.pages[0] == start

  try_from_text(start, text) else Logbook(start)
}

pub proof fn a_rally_comes_back_as_it_was_left(log: Logbook) {
  claim from_text(log.pages[0], to_text(log)) == log
}

// A rally that the browser wouldn't save, and what it had saved for that crossing at the time.
data UnsavedRally { text: Text, in_place_of: Text? }

var unsaved = Map<Text, UnsavedRally>()
pub live are_all_saved = @unsaved.is_empty()

pub const key_prefix = "rally/"

// Each has its own key, so that neither damage to one nor another tab's save can cost the rest.
fn key_for(crossing: Str) -> Text { "{key_prefix}{crossing}" }

pub fn keep(crossing: Str, log: Logbook) {
  (key, text) = (key_for(crossing), to_text(log))
  if Storage.set(:local, key, text) {
    _ = @unsaved.swap_remove(key)
  } else {
    @unsaved[key] = UnsavedRally { text, in_place_of: Storage.get(:local, key) }
  }
}

type Version = unsaved(Text) | stored(Text) | missing

// A rally that wouldn't save is the later until what's stored changes, as when another tab saves.
fn latest_version(key: Str) -> Version {
  stored = Storage.get(:local, key)
  if @unsaved.get(key) is some(held) and held.in_place_of == stored { return :unsaved(held.text) }
  :stored(stored else return :missing)
}

pub fn reopen(crossing: Str, start: Rally) -> Logbook {
  match latest_version(key_for(crossing)) {
    :unsaved(text) | :stored(text) => from_text(start, text)
    :missing => Logbook(start)
  }
}

// What another tab or visit has saved in place of this rally. An erased or spoiled save isn't one.
pub fn successor_to(crossing: Str, log: Logbook) -> Logbook? {
  claim if result is some(later) { later != log and later.pages[0] == log.pages[0] }

  :stored(text) = latest_version(key_for(crossing)) else return none
  if text == to_text(log) { return none }

  // An older build writes the same rally in other words.
  later = try try_from_text(log.pages[0], text)
  if later == log { none } else { later }
}

// An unsaved rally that's been replaced has to go, or it would come back if the other tab were to
// save the old text again.
pub fn forget_if_replaced(crossing: Str) {
  key = key_for(crossing)
  if @unsaved.has(key) and latest_version(key) is :stored(_) { _ = @unsaved.swap_remove(key) }
}
