// The game's promises, proved for every deck, roll and move.
import ./ball { Flight }
import ./course { Course, course_of }
import ./deck { is_downhill_of, is_shipshape }
import ./grid { Square }
import ./rally { Move, Rally, deck_after_tilts }

spec fn is_struck(rally: Rally, move: Move, flight: Flight) -> Bool {
  move == :swing(flight.heading) and flight.at == rally.deck.player
}

// Once struck, the ball keeps its course until it touches something.
pub proof fn the_ball_keeps_its_course(rally: Rally, move: Move, next: Rally, flight: Flight) {
  require rally.ball == :flying(flight) or is_struck(rally, move, flight)
  require rally.after(move) == next

  spec ahead = flight.at.toward(flight.heading)
  claim ahead.x == flight.at.x + flight.heading.dx and ahead.y == flight.at.y + flight.heading.dy
  claim match next.ball {
    :flying(onward) => onward.at == ahead
      and (onward.heading == flight.heading
        or next.deck.has_at(:sleeper, ahead)
        or next.deck.has_at(:piano, ahead))
    :held => next.deck.player == ahead
    :lost(fall) => fall.at == ahead
      and (fall.flown == 3 or fall.flown == 5 or next.deck.ground_at(ahead) == :funnel)
  }
}

// `turns` has the rally after the move, and then after each of some waits.
spec fn is_move_then_stillness(rally: Rally, move: Move, turns: [Rally]) -> Bool {
  turns.size > 0
    and rally.after(move) == turns[0]
    and (every i in 1..turns.size { turns[i - 1].after(:wait) == turns[i] })
}

spec fn ball_square(rally: Rally) -> Square {
  match rally.ball {
    :flying(flight) | :lost(flight) => flight.at
    :held => rally.deck.player
  }
}

// After a move and any number of waits, things stand just where they were foreseen.
pub proof fn the_ghosts_come_true(rally: Rally, move: Move, turns: [Rally], waits: Size) {
  require is_move_then_stillness(rally, move, turns) and waits < turns.size <= Size.max_items()

  claim turns[waits].deck == deck_after_tilts(rally, move, waits + 1)
  claim turns[waits].deck.ground == rally.deck.ground
  claim if is_shipshape(rally.deck) { is_shipshape(turns[waits].deck) }
  claim turns[waits].roll == rally.roll and turns[waits].turn == rally.turn + waits + 1

  if waits > 0 {
    the_ghosts_come_true(rally, move, turns, waits - 1)
    spec before = turns[waits - 1]
    prove before.after(:wait) == turns[waits]
  } else {
    if is_shipshape(rally.deck) { no_harm_is_done(rally, move, turns[waits]) }
  }
}

// After a move and any number of waits, the ball is on that square of the course that was shown, up
// to and including the turn on which it's lost or reaches a bat. A bat sets `flown` back to 0.
pub proof fn the_ball_follows_the_course_shown(
  rally: Rally,
  move: Move,
  shown: Course,
  turns: [Rally],
  waits: Size,
) {
  require rally.flight_with(move) is some(first) and 0 <= first.flown < 5
  require is_shipshape(rally.deck) and course_of(rally, move) == shown
  require is_move_then_stillness(rally, move, turns) and waits < turns.size <= Size.max_items()
  require every i in 0..waits { turns[i].ball is :flying(flight) and flight.flown > 0 }

  claim waits < shown.legs.size and ball_square(turns[waits]) == shown.legs[waits].onward().at
  claim if turns[waits].ball is :flying(flight) and flight.flown > 0 {
    shown.legs.get(waits + 1) == flight
  }

  the_ghosts_come_true(rally, move, turns, waits)
  if waits > 0 {
    the_ball_follows_the_course_shown(rally, move, shown, turns, waits - 1)
  }

  spec leg = shown.legs[waits]
  if waits > 0 {
    a_turn_flies_one_leg(turns[waits - 1], :wait, turns[waits], leg)
  } else {
    a_turn_flies_one_leg(rally, move, turns[waits], leg)
  }
}

proof fn a_turn_flies_one_leg(rally: Rally, move: Move, next: Rally, leg: Flight) {
  require rally.after(move) == next and rally.flight_with(move) == leg and is_shipshape(next.deck)

  claim ball_square(next) == leg.onward().at
  claim if next.ball is :flying(flight) and flight.flown > 0 {
    flight == leg.onward_over(next.deck)
      and flight.flown != 5
      and next.deck.ground_at(flight.at) != :funnel
  }
}

// No shot gets past its bounce without the table under it, and the table never fails to bounce it.
pub proof fn only_the_table_bounces(rally: Rally, move: Move, next: Rally, flight: Flight) {
  require rally.ball == :flying(flight) and flight.flown == 2 and rally.after(move) == next

  claim (next.ball is :flying(_)) == next.deck.has_at(:table, flight.at.toward(flight.heading))
  claim next.returns == rally.returns
}

// Only the sleeper's bat sends a shot back, and only one that he has sent back counts as a return.
pub proof fn returns_are_earned(rally: Rally, move: Move, next: Rally, flight: Flight) {
  require rally.ball == :flying(flight) and rally.after(move) == next

  spec ahead = flight.at.toward(flight.heading)
  spec is_home = flight.striker == :sleeper and flight.flown == 4 and next.deck.player == ahead
  claim next.returns == rally.returns + (if is_home { 1 } else { 0 })
  claim if next.ball is :flying(onward) and onward.striker != flight.striker {
    flight.flown == 4 and next.deck.has_at(:sleeper, ahead)
  }
}

// The first of the coming tilts is the one that happens, and the others each move up a place.
pub proof fn the_forecast_comes_true(rally: Rally, move: Move, next: Rally, count: Size) {
  require rally.after(move) == next and count > 0

  claim every later in 1..count {
    next.coming_tilts(count)[later - 1] == rally.coming_tilts(count)[later]
  }

  claim next.deck.pieces.size == rally.deck.pieces.size
  claim match rally.coming_tilts(count)[0].downhill {
    none => next.deck.pieces == rally.deck.pieces
    some(downhill) => every i, piece in next.deck.pieces {
      is_downhill_of(piece, rally.deck.pieces[i], downhill) and not next.deck.can_roll(i, downhill)
    }
  }
}

// Nobody goes overboard or is run over, and no wedge goes missing.
pub proof fn no_harm_is_done(rally: Rally, move: Move, next: Rally) {
  require is_shipshape(rally.deck) and rally.after(move) == next

  claim is_shipshape(next.deck)
  claim next.spare_wedges + next.deck.wedges.size == rally.spare_wedges + rally.deck.wedges.size
}
