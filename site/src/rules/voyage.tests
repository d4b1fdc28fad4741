import ./grid { Heading }
import ./rally { Move, Rally }

const turns_per_return = 10

// With the swing before them, these see a shot and its return home.
pub const nine_waits = ". . . . . . . . ."
pub const first_rally = "!e {nine_waits}"

fn all_moves() -> List<Move> {
  var moves: List<Move> = [:wait]
  for way in Heading.all { moves.extend([:step(way), :wedge(way), :swing(way)]) }
  moves
}

// Tries every way of playing in which the serve comes within the first `turns_to_serve` turns.
fn can_complete(start: Rally, turns_to_serve: Int) -> Bool {
  moves = all_moves()
  var reached = Set.of([start])
  while not reached.is_empty() {
    var onward = Set<Rally>()
    for rally in reached {
      for next in moves.filter_map(move => rally.after(move)) {
        match next.stage() {
          :complete => return true
          :lost => {}
          :serving if next.turn >= turns_to_serve => {}
          else => onward.add(next)
        }
      }
    }

    reached = onward
  }

  false
}

test "each solution completes its rally, and nothing shorter does" {
  set_time_limit(120s)
  crossing = crossings[each(0..crossings.size)]
  expect crossing.is_completed_by(crossing.route())

  turns_before_serve = crossing.fewest_turns() - turns_per_return * crossing.returns
  expect can_complete(crossing.start(), turns_before_serve + 1)
  expect turns_before_serve == 0 or not can_complete(crossing.start(), turns_before_serve)
}

// It takes two rolls in Sleepwalker's Reach, where the sleeper and the trolley change places.
test "watching the roll go round twice leaves the deck as it began" {
  start = crossings[each(0..crossings.size)].start()
  expect start.after_all(List.filled(2 * start.roll.size, Move.wait))?.deck == start.deck
}

test "every deck is eight squares long, and has one table and one sleeper" {
  deck = crossings[each(0..crossings.size)].start().deck
  expect 5 <= deck.ground.size <= 6 and deck.ground.all(row => row.size == 8)
  expect deck.pieces.count(piece => piece.kind == :table and piece.shape != :single) == 1
  expect deck.pieces.count(piece => piece.kind == :sleeper) == 1
}

// Progress is saved under a crossing's name.
expect Set.of(crossings.map(crossing => crossing.name)).size == crossings.size

test "what's foreseen is what happens" (crossing: u8, moves: List<Move>, last: Move, waits: u8) {
  var rally = crossings[Int(crossing) % crossings.size].start()
  for move in moves { rally = rally.after(move) else rally }
  stillness = List.filled(waits % 10, Move.wait)
  if rally.after_all([last] + stillness) is some(end) {
    expect rally.foresee(last, stillness.size + 1) == end.deck
  }
}
