// What it means for moves to complete a rally, in which the steward's claims are stated.
import ./inspection { a_turn_keeps_order, is_in_order }
import ./rally { Move, Rally }

// The rules allow each move in turn, and after the last one the rally is complete.
pub spec fn completes(rally: Rally, moves: [Move]) -> Bool {
  if moves.size == 0 { return rally.stage() == :complete }
  rally.after(moves[0]) is some(next) and completes(next, moves[1..])
}

pub spec fn has_swing_among(moves: [Move], count: Int) -> Bool {
  count > 0 and moves.size > 0 and (moves[0] is :swing(_) or has_swing_among(moves[1..], count - 1))
}

// The moves complete the rally, with the serve either already made or among the first ten.
pub spec fn is_a_way(rally: Rally, moves: [Move]) -> Bool {
  completes(rally, moves) and (rally.stage() != :serving or has_swing_among(moves, 10))
}

pub spec fn has_no_way(rally: Rally) -> Bool {
  every moves: List<Move> { not is_a_way(rally, moves) }
}

pub spec fn takes_more_than(rally: Rally, turns: Int) -> Bool {
  every moves: List<Move> {
    if completes(rally, moves) { moves.size > turns }
  }
}

// Each return takes ten turns.
pub spec fn flying_time(rally: Rally) -> Int {
  returns_left = max(rally.returns_needed - rally.returns, 0)
  match rally.ball {
    :flying(flight) if flight.striker == :sleeper => 10 * max(returns_left, 1) - 5 - flight.flown
    :flying(flight) => 10 * max(returns_left, 1) - flight.flown
    else => 10 * returns_left
  }
}

pub proof fn a_turn_uses_flying_time(rally: Rally, move: Move, next: Rally) {
  require is_in_order(rally) and rally.after(move) == next and next.stage() != :lost

  claim is_in_order(next)
  claim (next.stage() == :serving) == (rally.stage() == :serving and move is not :swing(_))
  claim flying_time(next) == flying_time(rally) - (if next.stage() == :serving { 0 } else { 1 })

  a_turn_keeps_order(rally, move, next)
}

// So only the turns before the serve make one way longer than another.
pub proof fn the_serve_sets_the_length(rally: Rally, moves: [Move], count: Int) {
  require is_in_order(rally) and completes(rally, moves)

  claim rally.stage() != :lost and moves.size >= flying_time(rally)
  claim if rally.stage() == :serving {
    has_swing_among(moves, count) == (moves.size < flying_time(rally) + count)
  } else {
    moves.size == flying_time(rally)
  }

  if moves.size > 0 and rally.after(moves[0]) is some(next) {
    a_turn_keeps_order(rally, moves[0], next)
    the_serve_sets_the_length(next, moves[1..], count - 1)
    a_turn_uses_flying_time(rally, moves[0], next)
  }
}

// They differ only by whole rolls of the ship.
pub spec fn are_alike(a: Rally, b: Rally) -> Bool {
  a == Rally { ..b, turn: a.turn }
    and a.turn.floor_mod(a.roll.size) == b.turn.floor_mod(a.roll.size)
}

pub proof fn twins_stay_alike(a: Rally, b: Rally, move: Move, a_next: Rally, b_next: Rally) {
  require are_alike(a, b) and a.after(move) == a_next and b.after(move) == b_next

  claim are_alike(a_next, b_next)
}
