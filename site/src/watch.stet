// The steward's watch over the rally. He only reads the logbook, and thinks on another core.
import worker
import ./game
import ./rules/advice { Cue, Notes, next_swing }
import ./thinking { think_about }

pub table Showing | label: Str {
  where_to_swing  | "Show me where"
  move_by_move    | "Show me, move by move"
}

// He has notes just while he's watching.
var notes: Notes? = none
pub var showing: Showing? = none

pub live is_on = @notes is not none

// This follows from the logbook as it is now, so it can't be left over from another position.
pub live advice = if @notes is some(notes) { notes.advice_for(game.log) } else { none }

// What he marks on the deck.
pub live cue = match (@showing, @advice) {
  (some(:where_to_swing), some(:way(way))) => next_swing(game.rally, way)
  (some(:move_by_move), some(:way([move, ..]))) => Cue { move, from: game.rally.deck.player }
  else => none
}

pub live next_move = if @showing == :move_by_move { @cue?.move } else { none }

pub fn begin() {
  if @notes is none { @notes = Notes(game.log.pages[0], game.crossing.route()) }
}

pub fn end() {
  @notes = none
  @showing = none
}

pub fn toggle(kind: Showing) {
  begin()
  @showing = if @showing == kind { none } else { kind }
}

live moves_made = game.log.moves[..game.log.turn]

task think {
  run while @is_on and @advice is none
  restart on @moves_made

  (before, moves) = (copy @notes else return, copy @moves_made)
  loop {
    if await worker.run(() => think_about(before, moves)) is some(after) {
      @notes = after
      return
    }

    // The worker couldn't be fetched, but the network may come back.
    await sleep(2s)
  }
}
