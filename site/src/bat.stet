// Which way the bat is aimed.
import ./game
import ./rules/grid { Heading }
import ./rules/logbook { Logbook }
import ./rules/rally { Move }

// The way that the bat was last aimed or swung, and whether it's been aimed on this turn.
pub type Grip { way: Heading, is_aimed_afresh: Bool = false }

// An undone swing comes first, so that a player who just hits makes it again and wipes nothing.
pub fn Grip.aim(self, log: Logbook) -> Heading {
  match log.moves.get(log.turn) {
    some(:swing(way)) if not @is_aimed_afresh => way
    else => @way
  }
}

// A rally opens with the bat held as it was last swung, or else to the right.
fn opening_grip(log: Logbook) -> Grip {
  for move in reverse log.moves[..log.turn] {
    if move is :swing(way) { return Grip { way } }
  }

  Grip { way: :e }
}

pub var grip = opening_grip(game.log)

// This is a function, since the proof about a finger's tap couldn't see into a live value.
pub fn aim() -> Heading { @grip.aim(game.log) }

pub fn aim_at(way: Heading) { @grip = Grip { way, is_aimed_afresh: true } }

pub fn note_new_rally() { @grip = opening_grip(game.log) }

pub fn note_new_turn() { @grip.is_aimed_afresh = false }

pub fn note_move(move: Move) {
  if move is :swing(way) { @grip.way = way }
  note_new_turn()
}
