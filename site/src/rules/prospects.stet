// Quick reckonings that spare the steward's search. They may be too hopeful, but never too gloomy.
import ./ball { Flight, turns_to_bat, turns_to_bounce }
import ./deck { Kind, Piece }
import ./grid { Heading, Square }
import ./inspection { a_turn_keeps_order, is_in_order }
import ./rally { Move, Rally }
import ./ways { are_alike, completes, flying_time }

part proofs/prospects

// The turns that the rest of a rally takes, leaving out any before the serve.
pub fn turns_in_the_air(rally: Rally) -> Int {
  claim result == flying_time(rally)

  whole = 2 * turns_to_bat * max(rally.returns_needed - rally.returns, 0)
  :flying(flight) = rally.ball else return whole
  flown = flight.flown + (if flight.striker == :sleeper { turns_to_bat } else { 0 })
  max(whole, 2 * turns_to_bat) - flown
}

fn will_tilt(rally: Rally, downhill: Heading, turns: Int) -> Bool {
  claim if tilts_within(rally, downhill, turns) { result }

  for later in 0..turns {
    if rally.tilt(later: later).downhill == downhill { return true }
  }

  false
}

// Whatever the player does, a piece only goes the ways that the ship tilts.
fn may_cover(rally: Rally, piece: Piece, square: Square, turns: Int) -> Bool {
  claim if is_in_reach(rally, piece, square, turns) { result }

  rally.deck.ground_at(square) == :planks
    and (square.x >= piece.at.x or will_tilt(rally, :w, turns))
    and (square.y >= piece.at.y or will_tilt(rally, :n, turns))
    and (square.x <= piece.far_end().x or will_tilt(rally, :e, turns))
    and (square.y <= piece.far_end().y or will_tilt(rally, :s, turns))
}

fn may_have_at(rally: Rally, kind: Kind, square: Square, turns: Int) -> Bool {
  claim if has_in_reach(rally, kind, square, turns) { result }

  rally.deck.pieces.any(piece => piece.kind == kind and may_cover(rally, piece, square, turns))
}

fn steps_between(a: Square, b: Square) -> Int { (a.x - b.x).abs() + (a.y - b.y).abs() }

// After any move that sends the ball off in this flight, nothing completes the rally or its twins.
pub spec fn is_past_saving(rally: Rally, flight: Flight) -> Bool {
  every twin: Rally {
    every move: Move {
      if are_alike(rally, twin)
          and is_in_order(twin)
          and twin.flight_with(move) == flight
          and twin.after(move) is some(next) {
        every moves: List<Move> { not completes(next, moves) }
      }
    }
  }
}

// Whether a ball that sets off in this flight might come back to the player.
pub fn may_come_home(rally: Rally, flight: Flight) -> Bool {
  claim result or is_past_saving(rally, flight)

  proof a_ball_with_no_hope_is_past_saving(rally, flight)
  may_go_on(rally, flight, 0)
}

// The same for a flight that's so many turns from now.
fn may_go_on(rally: Rally, flight: Flight, later: Int) -> Bool {
  claim if has_hope(rally, flight, later) { result }

  (next, turns) = (flight.onward(), later + 1)
  if next.flown == turns_to_bounce {
    return may_have_at(rally, :table, next.at, turns) and may_go_on(rally, next, turns)
  }

  if next.flown == turns_to_bat {
    if flight.striker == :sleeper { return steps_between(rally.deck.player, next.at) <= turns }
    reply = Flight { at: next.at, heading: flight.heading.reversed(), striker: :sleeper }
    return may_have_at(rally, :sleeper, next.at, turns) and may_go_on(rally, reply, turns)
  }

  if rally.deck.ground_at(next.at) == :funnel { return false }
  for done, piece in rally.deck.pieces {
    invariant every i in 0..done {
      other = rally.deck.pieces[i]
      not (other.kind == :piano
        and is_in_reach(rally, other, next.at, turns)
        and has_hope(rally, next.turned_by(other), turns))
    }

    if piece.kind != :piano or not may_cover(rally, piece, next.at, turns) { continue }
    if may_go_on(rally, next.turned_by(piece), turns) { return true }
  }

  may_go_on(rally, next, turns)
}
