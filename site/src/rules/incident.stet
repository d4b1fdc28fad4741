// What happened in a turn, for the sounds and for the sleeper to mumble about.
import ./ball { Touch }
import ./deck { Kind }
import ./logbook { Logbook }
import ./rally { Move }

pub data Incident { move: Move, touch: Touch, rolled: List<Kind>, is_finish: Bool }

// Turns are counted from 1.
pub fn incident_in(log: Logbook, turn: Int) -> Incident {
  (before, move, after) = (log.pages[turn - 1], log.moves[turn - 1], log.pages[turn])
  var rolled = List<Kind>()
  for i, piece in after.deck.pieces {
    if piece != before.deck.pieces[i] { rolled.push(piece.kind) }
  }

  touch = before.flight_with(move).map(flight => flight.onward().touch(after.deck)) else :nothing
  Incident { move, touch, rolled, is_finish: after.stage() == :complete }
}
