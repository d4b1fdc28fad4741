part of prospects

spec fn tilts_within(rally: Rally, downhill: Heading, turns: Int) -> Bool {
  turns > 0
    and (rally.roll[(rally.turn + turns - 1).floor_mod(rally.roll.size)].downhill == downhill
      or tilts_within(rally, downhill, turns - 1))
}

// Whether the tilts of so many turns include those that it takes to go this far right and down.
spec fn may_shift(rally: Rally, right: Int, down: Int, turns: Int) -> Bool {
  (right >= 0 or tilts_within(rally, :w, turns))
    and (down >= 0 or tilts_within(rally, :n, turns))
    and (right <= 0 or tilts_within(rally, :e, turns))
    and (down <= 0 or tilts_within(rally, :s, turns))
}

spec fn is_in_reach(rally: Rally, piece: Piece, square: Square, turns: Int) -> Bool {
  rally.deck.ground_at(square) == :planks
    and (square.x >= piece.at.x or tilts_within(rally, :w, turns))
    and (square.y >= piece.at.y or tilts_within(rally, :n, turns))
    and (square.x < piece.at.x + piece.shape.width or tilts_within(rally, :e, turns))
    and (square.y < piece.at.y + piece.shape.height or tilts_within(rally, :s, turns))
}

spec fn has_in_reach(rally: Rally, kind: Kind, square: Square, turns: Int) -> Bool {
  any piece in rally.deck.pieces {
    piece.kind == kind and is_in_reach(rally, piece, square, turns)
  }
}

spec fn distance(a: Square, b: Square) -> Int {
  max(a.x - b.x, b.x - a.x) + max(a.y - b.y, b.y - a.y)
}

// may_come_home again, in arithmetic that can't overflow.
spec fn has_hope(rally: Rally, flight: Flight, later: Int) -> Bool {
  decreases (if flight.striker == :player { 10 } else { 5 }) - flight.flown

  (x, y) = (flight.at.x + flight.heading.dx, flight.at.y + flight.heading.dy)
  if not (0 <= flight.flown <= 4) { return false }
  if min(x, y) < Int.min_value() or max(x, y) > Int.max_value() { return false }
  (at, turns) = (Square { x, y }, later + 1)
  next = Flight { ..flight, at, flown: flight.flown + 1 }
  if next.flown == 3 {
    return has_in_reach(rally, :table, at, turns) and has_hope(rally, next, turns)
  }

  if next.flown == 5 {
    if flight.striker == :sleeper { return distance(rally.deck.player, at) <= turns }
    reply = Flight { at, heading: flight.heading.reversed(), striker: :sleeper, flown: 0 }
    return has_in_reach(rally, :sleeper, at, turns) and has_hope(rally, reply, turns)
  }

  rally.deck.ground_at(at) != :funnel
    and (has_hope(rally, next, turns)
      or (any piece in rally.deck.pieces {
        piece.kind == :piano
          and is_in_reach(rally, piece, at, turns)
          and has_hope(rally, next.turned_by(piece), turns)
      }))
}

// All that can be told of a rally that comes so many turns after another, whatever the moves.
spec fn may_become(rally: Rally, then: Rally, turns: Int) -> Bool {
  turns >= 0
    and then.roll == rally.roll
    and then.deck.ground == rally.deck.ground
    and then.turn.floor_mod(rally.roll.size) == (rally.turn + turns).floor_mod(rally.roll.size)
    and distance(rally.deck.player, then.deck.player) <= turns
    and then.deck.pieces.size == rally.deck.pieces.size
    and (every i, piece in then.deck.pieces {
      before = rally.deck.pieces[i]
      piece.kind == before.kind
        and piece.shape == before.shape
        and may_shift(rally, piece.at.x - before.at.x, piece.at.y - before.at.y, turns)
    })
}

proof fn a_turn_stays_in_reach(rally: Rally, then: Rally, turns: Int, move: Move, next: Rally) {
  require may_become(rally, then, turns) and then.after(move) == next

  claim may_become(rally, next, turns + 1)
}

proof fn what_is_met_was_in_reach(rally: Rally, then: Rally, turns: Int, square: Square) {
  require may_become(rally, then, turns) and is_in_order(then)

  claim every i, piece in then.deck.pieces {
    if piece.covers(square) { is_in_reach(rally, rally.deck.pieces[i], square, turns) }
  }
}

proof fn a_ball_that_comes_home_had_hope(
  rally: Rally,
  then: Rally,
  later: Int,
  flight: Flight,
  move: Move,
  next: Rally,
  moves: [Move],
) {
  require may_become(rally, then, later) and is_in_order(then)
  require then.flight_with(move) == flight and then.after(move) == next and completes(next, moves)

  claim has_hope(rally, flight, later)

  a_turn_keeps_order(then, move, next)
  a_turn_stays_in_reach(rally, then, later, move, next)
  what_is_met_was_in_reach(rally, next, later + 1, flight.onward().at)
  prove next.ball == flight.fly(next.deck) and next.ball is not :lost(_)
  if next.ball is :flying(onward) and next.after(moves[0]) is some(after) {
    a_ball_that_comes_home_had_hope(rally, next, later + 1, onward, moves[0], after, moves[1..])
  }
}

proof fn a_ball_with_no_hope_is_past_saving(rally: Rally, flight: Flight) {
  claim has_hope(rally, flight, 0) or is_past_saving(rally, flight)

  prove every twin: Rally {
    every move: Move {
      every moves: List<Move> {
        if are_alike(rally, twin)
            and is_in_order(twin)
            and twin.flight_with(move) == flight
            and twin.after(move) is some(next)
            and completes(next, moves) {
          has_hope(rally, flight, 0)
        }
      }
    }
  } by {
    if twin.after(move) is some(next) {
      a_ball_that_comes_home_had_hope(rally, twin, 0, flight, move, next, moves)
    }
  }
}
