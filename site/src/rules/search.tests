import ./grid { Heading }
import ./plan { read_moves }
import ./voyage { crossings, nine_waits }

fn rally_in(crossing: Int, moves: Str) -> Rally {
  crossings[crossing - 1].start().after_all(read_moves(moves)) else panic("a move was refused")
}

fn way_from(rally: Rally) -> List<Move>? {
  var search = Search(rally)
  search.shortest_way(rally)
}

test "he finds the known ways in Nod Point, Forty Winks and Port Reveille" {
  (crossing, moves, way) = each(
    (2, "n .", ". n w w !e {nine_waits}"),
    (2, ". . .", "w w n n !e {nine_waits}"),
    (4, "w w w w !e . .", "e s e . w n w"),
    (15, "w w n n !w . .", "s . e . w +w n !w {nine_waits}"),
  )

  expect way_from(rally_in(crossing, moves)) == read_moves(way)
}

fn turns_needed(crossing: Int, moves: Str) -> Int? { way_from(rally_in(crossing, moves))?.size }

// A way of 19 turns, or of 29 in Port Reveille, has its serve as its tenth move.
test turns_needed {
  4, "w w w w !e . . ."         => none
  4, "w w w w !e . . . . . . ." => none
  3, ". . . ."                  => 19
  3, "e"                        => 17
  3, "e e"                      => none
  3, "e e w"                    => none
  15, "."                       => 29
  15, ". n"                     => none
  6, "."                        => none
  6, ". ."                      => 19
}

// The steward's way as README.md defines it, with no shortcuts. It plays every move in every
// position, a turn at a time. Each layer is in the order of his preferences, so the first way to
// reach a position is his.
pub fn plain_way_from(start: Rally) -> List<Move>? {
  if start.stage() == :complete { return [] }
  moves = [Move.wait]
    + Heading.all.map(way => Move.step(way))
    + Heading.all.map(way => Move.wedge(way))
    + Heading.all.map(way => Move.swing(way))

  var reached = Map<Rally, List<Move>>()
  reached[start] = []
  while not reached.is_empty() {
    var onward = Map<Rally, List<Move>>()
    for rally, way in reached {
      for move in moves {
        next = rally.after(move) else continue
        if next.stage() == :complete { return way + [move] }
        is_too_late = next.stage() == :serving and way.size + 1 == 10
        if not (is_too_late or next.is_over() or onward.has(next)) { onward[next] = way + [move] }
      }
    }

    reached = onward
  }

  none
}

// Before the serve, the plain search takes too long on the crossings that have a wedge.
test "he agrees with a plain search, after any move from the serve on of each route" {
  set_time_limit(120s)
  crossing = crossings[each(0..crossings.size)]
  route = crossing.route()
  serve = route.find_where(move => move is :swing(_)) else panic("a route has no serve")
  var search = Search(crossing.start())
  for turn in reverse serve..route.size {
    rally = crossing.start().after_all(route[..turn]) else panic("a move was refused")
    for next in preferred.filter_map(move => rally.after(move)) {
      if next.stage() != :serving { expect search.shortest_way(next) == plain_way_from(next) }
    }
  }
}

test "he agrees with a plain search before the serve, whatever he has already tried" {
  set_time_limit(120s)
  number = each(1, 2, 4)
  var search = Search(crossings[number - 1].start())
  for moves in ["", ".", "w", "w w .", ". . . . w", ". . . . . . .", "w . e . w . e ."] {
    rally = crossings[number - 1].start().after_all(read_moves(moves)) else continue
    expect search.shortest_way(rally) == plain_way_from(rally)
  }
}

test "he agrees with a plain search where there are wedges to set before the serve" {
  set_time_limit(120s)
  (crossing, moves) = each((3, "e e"), (9, "+e s"), (11, "w . ."), (13, "n e n ."), (14, ". n"))
  rally = rally_in(crossing, moves)
  expect way_from(rally) == plain_way_from(rally)
}

test "each route is as short as his own way, so he can see it from the start" {
  set_time_limit(120s)
  crossing = crossings[each(0..crossings.size)]
  expect way_from(crossing.start())?.size == crossing.fewest_turns()
}
