// Quick reckonings that spare the steward's search. They may be too hopeful, but never too gloomy.
import ./ball { Flight, turns_to_bat, turns_to_bounce }
import ./deck { Kind, Piece }
import ./grid { Heading, Square }
import ./rally { Rally }

// The turns that the rest of a rally takes, leaving out any before the serve.
pub fn turns_in_the_air(rally: Rally) -> Int {
  whole = 2 * turns_to_bat * max(rally.returns_needed - rally.returns, 0)
  :flying(flight) = rally.ball else return whole
  flown = flight.flown + (if flight.striker == :sleeper { turns_to_bat } else { 0 })
  max(whole, 2 * turns_to_bat) - flown
}

fn will_tilt(rally: Rally, downhill: Heading, turns: Int) -> Bool {
  for later in 0..turns {
    if rally.tilt(later: later).downhill == downhill { return true }
  }

  false
}

// Whatever the player does, a piece only goes the ways that the ship tilts.
fn may_cover(rally: Rally, piece: Piece, square: Square, turns: Int) -> Bool {
  rally.deck.ground_at(square) == :planks
    and (square.x >= piece.at.x or will_tilt(rally, :w, turns))
    and (square.y >= piece.at.y or will_tilt(rally, :n, turns))
    and (square.x <= piece.far_end().x or will_tilt(rally, :e, turns))
    and (square.y <= piece.far_end().y or will_tilt(rally, :s, turns))
}

fn may_have_at(rally: Rally, kind: Kind, square: Square, turns: Int) -> Bool {
  rally.deck.pieces.any(piece => piece.kind == kind and may_cover(rally, piece, square, turns))
}

fn steps_between(a: Square, b: Square) -> Int { (a.x - b.x).abs() + (a.y - b.y).abs() }

// Whether a ball that's in this flight after so many more turns might come back to the player.
pub fn may_come_home(rally: Rally, flight: Flight, later: Int = 0) -> Bool {
  (next, turns) = (flight.onward(), later + 1)
  if next.flown == turns_to_bounce {
    return may_have_at(rally, :table, next.at, turns) and may_come_home(rally, next, later: turns)
  }

  if next.flown == turns_to_bat {
    if flight.striker == :sleeper { return steps_between(rally.deck.player, next.at) <= turns }
    reply = Flight { at: next.at, heading: flight.heading.reversed(), striker: :sleeper }
    return may_have_at(rally, :sleeper, next.at, turns)
      and may_come_home(rally, reply, later: turns)
  }

  if rally.deck.ground_at(next.at) == :funnel { return false }
  for piece in rally.deck.pieces {
    if piece.kind != :piano or not may_cover(rally, piece, next.at, turns) { continue }
    if may_come_home(rally, next.turned_by(piece), later: turns) { return true }
  }

  may_come_home(rally, next, later: turns)
}
