// The steward's search for a way to complete a rally.
import ./ball { Ball }
import ./deck { Piece }
import ./grid { Square }
import ./inspection { a_turn_keeps_order, is_in_order }
import ./prospects { may_come_home, turns_in_the_air }
import ./rally { Move, Rally }
import ./ways {
  are_alike, completes, flying_time, has_no_way, is_a_way, takes_more_than,
  the_serve_sets_the_length, twins_stay_alike,
}

part proofs/search

// He looks for a serve among this many moves.
const horizon = 10

// Every move that the rules may allow, in the order that he prefers them.
const preferred: List<Move> = [
  :wait,
  :step(:n), :step(:e), :step(:s), :step(:w),
  :wedge(:n), :wedge(:e), :wedge(:s), :wedge(:w),
  :swing(:n), :swing(:ne), :swing(:e), :swing(:se), :swing(:s), :swing(:sw), :swing(:w),
  :swing(:nw),
]

// All that play can change. The roll repeats, so only the place in it matters, and not the turn.
data Position {
  pieces: List<Piece>,
  player: Square,
  wedges: List<Square>,
  spare_wedges: Int,
  ball: Ball,
  returns: Int,
  phase: Int,
}

fn position_of(rally: Rally) -> Position {
  Position {
    pieces: rally.deck.pieces,
    player: rally.deck.player,
    wedges: rally.deck.wedges,
    spare_wedges: rally.spare_wedges,
    ball: rally.ball,
    returns: rally.returns,
    phase: rally.turn.floor_mod(rally.roll.size),
  }
}

// A search of one crossing. For each position that it has tried, it keeps the most turns that are
// known to be too few.
pub type Search { pub readonly start: Rally, dead_ends: Map<Position, Int> = Map() }
  claim every position, turns in @dead_ends { is_dead_end(@start, position, turns) }

pub fn Search.new(start: Rally) -> Search {
  claim result.start == start

  Search { start }
}

pub spec fn is_same_crossing(a: Rally, b: Rally) -> Bool {
  a.roll == b.roll and a.returns_needed == b.returns_needed and a.deck.ground == b.deck.ground
}

// The way that he prefers among the shortest, or none if he can't see one.
pub fn Search.shortest_way(edit self, rally: Rally) -> List<Move>? {
  proved require is_same_crossing(rally, @start)

  claim @start == old @start
  claim if is_in_order(rally) {
    match result {
      some(way) => is_a_way(rally, way) and takes_more_than(rally, way.size - 1)
      none => has_no_way(rally)
    }
  }

  prove every moves: List<Move> {
    if is_in_order(rally) and completes(rally, moves) {
      moves.size >= flying_time(rally)
        and is_a_way(rally, moves)
          == (moves.size <= flying_time(rally) + (if rally.stage() == :serving { 9 } else { 0 }))
    }
  } by {
    the_serve_sets_the_length(rally, moves, 10)
  }

  fewest = turns_in_the_air(rally)
  most = if rally.stage() == :serving { fewest + horizon - 1 } else { fewest }
  for turns in fewest..most + 1 {
    invariant if is_in_order(rally) { takes_more_than(rally, turns - 1) }

    if @way_within(rally, turns) is some(way) { return way }
  }

  none
}

fn Search.way_within(edit self, rally: Rally, turns: Int) -> List<Move>? {
  proved require is_same_crossing(rally, @start)

  claim @start == old @start
  claim match result {
    some(way) => completes(rally, way) and (if is_in_order(rally) { way.size <= max(turns, 0) })
    none => is_out_of_time(rally, turns)
  }

  proof the_hopeless_are_out_of_time(rally, turns)
  if rally.stage() == :complete { return [] }
  if rally.stage() == :lost or turns < turns_in_the_air(rally) { return none }
  if rally.ball is :flying(flight) and not may_come_home(rally, flight) { return none }
  position = position_of(rally)
  if @dead_ends.get(position) is some(too_few) and turns <= too_few { return none }

  for tried, move in preferred {
    invariant every i in 0..tried { is_no_use(rally, preferred[i], turns) }

    if not is_worth_trying(rally, move, turns) { continue }
    next = rally.after(move) else continue
    prove if is_in_order(rally) { is_in_order(next) } by { a_turn_keeps_order(rally, move, next) }
    if @way_within(next, turns - 1) is some(rest) { return [move] + rest }
    proof a_move_into_a_dead_end_is_no_use(rally, move, next, turns)
  }

  proof no_move_is_left_out(rally, turns)
  @dead_ends[position] = turns
  none
}

// A ball that's held needs a swing with some hope, or a turn to spare.
fn is_worth_trying(rally: Rally, move: Move, turns: Int) -> Bool {
  claim result or is_no_use(rally, move, turns)

  proof dawdling_is_no_use(rally, move, turns)
  if rally.ball is not :held { return true }
  shot = rally.flight_with(move) else return turns > turns_in_the_air(rally)
  may_come_home(rally, shot)
}
