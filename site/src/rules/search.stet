// The steward's search for a way to complete a rally.
import ./ball { Ball }
import ./deck { Piece }
import ./grid { Square }
import ./plan { read_moves }
import ./prospects { may_come_home, turns_in_the_air }
import ./rally { Move, Rally }

// He looks for a serve among this many moves.
const horizon = 10

// Every move that the rules may allow, in the order that he prefers them.
const preferred: List<Move> = read_moves(". n e s w +n +e +s +w !n !ne !e !se !s !sw !w !nw")

// All that play can change. The roll repeats, so only the place in it matters, and not the turn.
data Position {
  pieces: List<Piece>,
  player: Square,
  wedges: List<Square>,
  spare_wedges: Int,
  ball: Ball,
  returns: Int,
  phase: Int,
}

fn position_of(rally: Rally) -> Position {
  Position {
    pieces: rally.deck.pieces,
    player: rally.deck.player,
    wedges: rally.deck.wedges,
    spare_wedges: rally.spare_wedges,
    ball: rally.ball,
    returns: rally.returns,
    phase: rally.turn.floor_mod(rally.roll.size),
  }
}

// A search of one crossing. For each position that it has tried, it keeps the most turns that are
// known to be too few.
pub type Search { dead_ends: Map<Position, Int> = Map() }

pub fn Search.new() -> Search { Search {} }

// The way that he prefers among the shortest, or none if he can't see one.
pub fn Search.shortest_way(edit self, rally: Rally) -> List<Move>? {
  fewest = turns_in_the_air(rally)
  most = if rally.stage() == :serving { fewest + horizon - 1 } else { fewest }
  for turns in fewest..most + 1 {
    if @way_within(rally, turns) is some(way) { return way }
  }

  none
}

fn Search.way_within(edit self, rally: Rally, turns: Int) -> List<Move>? {
  if rally.stage() == :complete { return [] }
  if rally.stage() == :lost or turns < turns_in_the_air(rally) { return none }
  if rally.ball is :flying(flight) and not may_come_home(rally, flight) { return none }
  position = position_of(rally)
  if @dead_ends.get(position) is some(too_few) and turns <= too_few { return none }

  for move in preferred {
    if not is_worth_trying(rally, move, turns) { continue }
    next = rally.after(move) else continue
    if @way_within(next, turns - 1) is some(rest) { return [move] + rest }
  }

  @dead_ends[position] = turns
  none
}

// A ball that's held needs a swing with some hope, or a turn to spare.
fn is_worth_trying(rally: Rally, move: Move, turns: Int) -> Bool {
  if rally.ball is not :held { return true }
  shot = rally.flight_with(move) else return turns > turns_in_the_air(rally)
  may_come_home(rally, shot)
}
