// The game's promises, proved for every deck, roll and move.
import ./ball { Flight }
import ./course { Course, course_of }
import ./deck { Piece, has_jumped_nothing, has_wedges_apart, is_downhill_of, is_shipshape }
import ./grid { Heading, Square }
import ./rally { Move, Rally, deck_after_tilts }

// Whether the ball begins the turn in this flight, because it's in the air or the move strikes it.
spec fn sets_off(rally: Rally, move: Move, flight: Flight) -> Bool {
  struck = Flight { at: rally.deck.player, heading: flight.heading, striker: :player, flown: 0 }
  rally.ball == :flying(flight) or (move == :swing(flight.heading) and flight == struck)
}

// Whether the ball stays up on its next square, and doesn't come down to the table or a bat.
spec fn stays_up(flight: Flight) -> Bool { flight.flown + 1 != 3 and flight.flown + 1 != 5 }

// Once struck, the ball keeps its course until it touches something.
pub proof fn the_ball_keeps_its_course(rally: Rally, move: Move, next: Rally, flight: Flight) {
  require sets_off(rally, move, flight) and rally.after(move) == next

  spec ahead = flight.at.toward(flight.heading)
  spec meets_his_bat = flight.flown == 4 and next.deck.has_at(:sleeper, ahead)
  spec meets_the_piano = stays_up(flight) and next.deck.has_at(:piano, ahead)
  claim ahead.x == flight.at.x + flight.heading.dx and ahead.y == flight.at.y + flight.heading.dy
  claim match next.ball {
    :flying(onward) =>
      onward.at == ahead and (onward.heading == flight.heading or meets_his_bat or meets_the_piano)
    :held => next.deck.player == ahead
    :lost(fall) => fall.at == ahead
      and (fall.flown == 3 or fall.flown == 5 or next.deck.ground_at(ahead) == :funnel)
  }
}

// Each turn adds one to a shot's count of squares. Only a bat, at the fifth, begins a new shot.
pub proof fn a_shot_counts_its_squares(rally: Rally, move: Move, next: Rally, flight: Flight) {
  require sets_off(rally, move, flight) and rally.after(move) == next

  claim match next.ball {
    :flying(reply) if flight.flown == 4 => reply.flown == 0
    :flying(onward) | :lost(onward) =>
      onward.flown == flight.flown + 1 and onward.striker == flight.striker
    :held => flight.flown == 4
  }
}

// The funnel stops the ball on any square of a shot. While the ball stays up, nothing else does.
pub proof fn the_funnel_stops_the_ball(rally: Rally, move: Move, next: Rally, flight: Flight) {
  require sets_off(rally, move, flight) and rally.after(move) == next and is_shipshape(rally.deck)

  spec ahead = flight.at.toward(flight.heading)
  spec is_funnel = rally.deck.ground_at(ahead) == :funnel
  claim if is_funnel { next.ball is :lost(fall) and fall.at == ahead }
  claim if stays_up(flight) and not is_funnel { next.ball is :flying(_) }

  no_harm_is_done(rally, move, next)
}

// A slanting shot is mirrored in the piano's long side, and a straight one comes straight back.
pub proof fn the_piano_turns_the_ball(
  rally: Rally,
  move: Move,
  next: Rally,
  flight: Flight,
  piano: Piece,
) {
  require sets_off(rally, move, flight) and rally.after(move) == next and is_shipshape(rally.deck)
  require next.deck.pieces.has(piano) and piano.kind == :piano
  require stays_up(flight) and piano.covers(flight.at.toward(flight.heading))

  spec dx = flight.heading.dx
  spec dy = flight.heading.dy
  spec mirrored = if piano.shape == :lengthwise { (dx, -dy) } else { (-dx, dy) }
  spec turned = if dx == 0 or dy == 0 { (-dx, -dy) } else { mirrored }
  claim next.ball is :flying(onward) and (onward.heading.dx, onward.heading.dy) == turned

  no_harm_is_done(rally, move, next)
}

// The player's shot comes straight back if Mr. Fenn is at its fifth square, and is lost if he
// isn't.
pub proof fn the_sleeper_sends_it_back(rally: Rally, move: Move, next: Rally, flight: Flight) {
  require rally.ball == :flying(flight) and flight.flown == 4 and flight.striker == :player
  require rally.after(move) == next

  claim if next.deck.has_at(:sleeper, flight.at.toward(flight.heading)) {
    next.ball is :flying(reply)
      and reply.striker == :sleeper
      and (reply.heading.dx, reply.heading.dy) == (-flight.heading.dx, -flight.heading.dy)
  } else {
    next.ball is :lost(_)
  }
}

// `turns` has the rally after the move, and then after each of some waits.
pub spec fn is_move_then_stillness(rally: Rally, move: Move, turns: [Rally]) -> Bool {
  turns.size > 0
    and rally.after(move) == turns[0]
    and (every i in 1..turns.size { turns[i - 1].after(:wait) == turns[i] })
}

pub spec fn ball_square(rally: Rally) -> Square {
  match rally.ball {
    :flying(flight) | :lost(flight) => flight.at
    :held => rally.deck.player
  }
}

// After a move and any number of waits, things stand just where they were foreseen.
pub proof fn the_ghosts_come_true(rally: Rally, move: Move, turns: [Rally], waits: Size) {
  require is_move_then_stillness(rally, move, turns) and waits < turns.size <= Size.max_items()

  claim turns[waits].deck == deck_after_tilts(rally, move, waits + 1)
  claim turns[waits].deck.ground == rally.deck.ground
  claim if is_shipshape(rally.deck) { is_shipshape(turns[waits].deck) }
  claim turns[waits].roll == rally.roll and turns[waits].turn == rally.turn + waits + 1

  if waits > 0 {
    the_ghosts_come_true(rally, move, turns, waits - 1)
    spec before = turns[waits - 1]
    prove before.after(:wait) == turns[waits]
  } else {
    if is_shipshape(rally.deck) { no_harm_is_done(rally, move, turns[waits]) }
  }
}

// After a move and any number of waits, the ball is on that square of the course that was shown, up
// to and including the turn on which it's lost or reaches a bat. A bat sets `flown` back to 0.
pub proof fn the_ball_follows_the_course_shown(
  rally: Rally,
  move: Move,
  shown: Course,
  turns: [Rally],
  waits: Size,
) {
  require rally.flight_with(move) is some(first) and 0 <= first.flown < 5
  require is_shipshape(rally.deck) and course_of(rally, move) == shown
  require is_move_then_stillness(rally, move, turns) and waits < turns.size <= Size.max_items()
  require every i in 0..waits { turns[i].ball is :flying(flight) and flight.flown > 0 }

  claim waits < shown.legs.size and ball_square(turns[waits]) == shown.legs[waits].onward().at
  claim if turns[waits].ball is :flying(flight) and flight.flown > 0 {
    shown.legs.get(waits + 1) == flight
  }

  the_ghosts_come_true(rally, move, turns, waits)
  if waits > 0 {
    the_ball_follows_the_course_shown(rally, move, shown, turns, waits - 1)
  }

  spec leg = shown.legs[waits]
  if waits > 0 {
    a_turn_flies_one_leg(turns[waits - 1], :wait, turns[waits], leg)
  } else {
    a_turn_flies_one_leg(rally, move, turns[waits], leg)
  }
}

proof fn a_turn_flies_one_leg(rally: Rally, move: Move, next: Rally, leg: Flight) {
  require rally.after(move) == next and rally.flight_with(move) == leg and is_shipshape(next.deck)

  claim ball_square(next) == leg.onward().at
  claim if next.ball is :flying(flight) and flight.flown > 0 {
    flight == leg.onward_over(next.deck)
      and flight.flown != 5
      and next.deck.ground_at(flight.at) != :funnel
  }
}

// No shot gets past its bounce without the table under it, and the table never fails to bounce it.
pub proof fn only_the_table_bounces(rally: Rally, move: Move, next: Rally, flight: Flight) {
  require rally.ball == :flying(flight) and flight.flown == 2 and rally.after(move) == next

  claim (next.ball is :flying(_)) == next.deck.has_at(:table, flight.at.toward(flight.heading))
  claim next.returns == rally.returns
}

// Only the sleeper's bat sends a shot back, and only one that he has sent back counts as a return.
pub proof fn returns_are_earned(rally: Rally, move: Move, next: Rally, flight: Flight) {
  require rally.ball == :flying(flight) and rally.after(move) == next

  spec ahead = flight.at.toward(flight.heading)
  spec is_home = flight.striker == :sleeper and flight.flown == 4 and next.deck.player == ahead
  claim next.returns == rally.returns + (if is_home { 1 } else { 0 })
  claim (next.ball is :held) == is_home
  claim if flight.striker == :sleeper and flight.flown == 4 and not is_home {
    next.ball is :lost(_)
  }

  claim if next.ball is :flying(onward) and onward.striker != flight.striker {
    flight.flown == 4 and next.deck.has_at(:sleeper, ahead)
  }
}

// A ball that isn't in the air scores nothing, and only a swing sets it off.
pub proof fn a_held_ball_waits_for_a_swing(rally: Rally, move: Move, next: Rally) {
  require rally.ball is not :flying(_) and rally.after(move) == next

  claim rally.ball is :held and next.returns == rally.returns
  claim (next.ball is :held) == (move is not :swing(_))
}

// The first of the coming tilts is the one that happens, and the others each move up a place.
pub proof fn the_forecast_comes_true(rally: Rally, move: Move, next: Rally, count: Size) {
  require rally.after(move) == next and count > 0

  claim every later in 1..count {
    next.coming_tilts(count)[later - 1] == rally.coming_tilts(count)[later]
  }

  claim next.deck.pieces.size == rally.deck.pieces.size
  claim match rally.coming_tilts(count)[0].downhill {
    none => next.deck.pieces == rally.deck.pieces
    some(downhill) => every i, piece in next.deck.pieces {
      is_downhill_of(piece, rally.deck.pieces[i], downhill) and not next.deck.can_roll(i, downhill)
    }
  }
}

// A piece stops at the first thing that it meets, even a wedge that has only just been set.
pub proof fn nothing_is_jumped(rally: Rally, move: Move, next: Rally, downhill: Heading) {
  require is_shipshape(rally.deck) and rally.after(move) == next
  require rally.tilt().downhill == downhill

  claim has_jumped_nothing(next.deck, rally.deck.pieces, downhill)
}

// Nobody goes overboard or is run over, and no wedge goes missing.
pub proof fn no_harm_is_done(rally: Rally, move: Move, next: Rally) {
  require is_shipshape(rally.deck) and rally.after(move) == next

  claim is_shipshape(next.deck)
  claim next.spare_wedges + next.deck.wedges.size == rally.spare_wedges + rally.deck.wedges.size
}

// Two wedges never share a square, and nobody sets a wedge that they haven't got.
pub proof fn wedges_stay_apart(rally: Rally, move: Move, next: Rally) {
  require has_wedges_apart(rally.deck) and rally.after(move) == next

  claim has_wedges_apart(next.deck)
  claim if rally.spare_wedges >= 0 { next.spare_wedges >= 0 }
}

// Only a step moves the player. A wedge stays where it's set, until the player steps on it.
pub proof fn a_move_does_what_it_says(rally: Rally, move: Move, next: Rally, square: Square) {
  require rally.after(move) == next

  spec player = rally.deck.player
  spec was_wedged = rally.deck.wedges.has(square)
  claim next.deck.player == if move is :step(way) { player.toward(way) } else { player }
  claim next.deck.wedges.has(square) == match move {
    :wedge(way) => was_wedged or square == player.toward(way)
    :step(way) => was_wedged and square != player.toward(way)
    :wait | :swing(_) => was_wedged
  }
}

// A rally that isn't over always has a move. No turn changes the ship, its roll or the goal.
pub proof fn play_can_go_on(rally: Rally, move: Move, way: Heading) {
  claim rally.is_over() or rally.refusal(:wait) is none or rally.refusal(:swing(way)) is none
  claim if rally.after(move) is some(next) {
    next.deck.ground == rally.deck.ground
      and next.roll == rally.roll
      and next.returns_needed == rally.returns_needed
      and next.turn == rally.turn + 1
  }
}
