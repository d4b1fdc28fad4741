// The game's promises, proved for every deck, roll and move.
import ./ball { Flight }
import ./deck { is_downhill_of, is_shipshape }
import ./rally { Move, Rally }

spec fn is_struck(rally: Rally, move: Move, flight: Flight) -> Bool {
  move == :swing(flight.heading) and flight.at == rally.deck.player
}

// Once struck, the ball keeps its course until it touches something.
pub proof fn the_ball_keeps_its_course(rally: Rally, move: Move, next: Rally, flight: Flight) {
  require rally.ball == :flying(flight) or is_struck(rally, move, flight)
  require rally.after(move) == next

  spec ahead = flight.at.toward(flight.heading)
  claim ahead.x == flight.at.x + flight.heading.dx and ahead.y == flight.at.y + flight.heading.dy
  claim match next.ball {
    :flying(onward) => onward.at == ahead
      and (onward.heading == flight.heading
        or next.deck.has_at(:sleeper, ahead)
        or next.deck.has_at(:piano, ahead))
    :held => next.deck.player == ahead
    :lost(fall) => fall.at == ahead
      and (fall.flown == 3 or fall.flown == 5 or next.deck.ground_at(ahead) == :funnel)
  }
}

// No shot gets past its bounce without the table under it, and the table never fails to bounce it.
pub proof fn only_the_table_bounces(rally: Rally, move: Move, next: Rally, flight: Flight) {
  require rally.ball == :flying(flight) and flight.flown == 2 and rally.after(move) == next

  claim (next.ball is :flying(_)) == next.deck.has_at(:table, flight.at.toward(flight.heading))
  claim next.returns == rally.returns
}

// Only the sleeper's bat sends a shot back, and only one that he has sent back counts as a return.
pub proof fn returns_are_earned(rally: Rally, move: Move, next: Rally, flight: Flight) {
  require rally.ball == :flying(flight) and rally.after(move) == next

  spec ahead = flight.at.toward(flight.heading)
  spec is_home = flight.striker == :sleeper and flight.flown == 4 and next.deck.player == ahead
  claim next.returns == rally.returns + (if is_home { 1 } else { 0 })
  claim if next.ball is :flying(onward) and onward.striker != flight.striker {
    flight.flown == 4 and next.deck.has_at(:sleeper, ahead)
  }
}

// The first of the coming tilts is the one that happens, and the others each move up a place.
pub proof fn the_forecast_comes_true(rally: Rally, move: Move, next: Rally, count: Size) {
  require rally.after(move) == next and count > 0

  claim every later in 1..count {
    next.coming_tilts(count)[later - 1] == rally.coming_tilts(count)[later]
  }

  claim next.deck.pieces.size == rally.deck.pieces.size
  claim match rally.coming_tilts(count)[0].downhill {
    none => next.deck.pieces == rally.deck.pieces
    some(downhill) => every i, piece in next.deck.pieces {
      is_downhill_of(piece, rally.deck.pieces[i], downhill) and not next.deck.can_roll(i, downhill)
    }
  }
}

// Nobody goes overboard or is run over, and no wedge goes missing.
pub proof fn no_harm_is_done(rally: Rally, move: Move, next: Rally) {
  require is_shipshape(rally.deck) and rally.after(move) == next

  claim is_shipshape(next.deck)
  claim next.spare_wedges + next.deck.wedges.size == rally.spare_wedges + rally.deck.wedges.size
}
