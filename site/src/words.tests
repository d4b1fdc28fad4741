import ./rules/plan { read_deck, read_moves, read_roll }
import ./rules/grid { Heading }
import ./rules/voyage { crossings }

fn report(plan: Str, moves: Str) -> Text {
  start = Rally { roll: read_roll("-"), returns_needed: 1, deck: read_deck(plan) }
  for_rally(start.after_all(read_moves(moves)) else panic("a move was refused"))
}

test "each way of losing the ball is told as it happened" {
  expect report("@F", "!e").contains("hit the funnel")
  expect report("@..C", "!e . .").contains("in the tea")
  expect report("@..PP", "!e . .").contains("inside the piano")
  expect report("@..Z", "!e . .").contains("no table")
  expect report("@.TT.", "!e . . . .").contains("in the sea")
  expect report("@.TT..", "!e . . . .").starts_with("Mr. Fenn wasn't there")
  expect report("@.TT.Z", "!e e . . . . . . . .").starts_with("You weren't there")
}

test "the sea is named for the next mark alone, and the funnel comes first" {
  sea = "The ball is heading for the sea."
  expect report("@..~..", "!e") == sea
  expect report("@~~TT.", "!e").starts_with("The ball needs the table")
  expect report("@.TT.", "!e .").starts_with("The ball needs the table")
  expect report("@.TT.", "!e . .") == sea
  expect report("@.TT~Z", "!e . .").starts_with("The ball needs Mr. Fenn")
  expect report("@..~F", "!e") == "The ball is heading for the funnel."
}

// Waits until the ball has reached its next mark, and says whether it's then in the sea.
fn is_sunk_at_next_mark(rally: Rally) -> Bool {
  next = rally.after(:wait) else panic("a wait was refused")
  if next.ball is :flying(ball) and ball.flown is not 0 | 3 { return is_sunk_at_next_mark(next) }
  next.ball is :lost(fall) and next.deck.ground_at(fall.at) == :sea
}

test "any swing along any solution is said to be heading for the sea just when it lands there" {
  crossing = crossings[each(0..crossings.size)]
  route = crossing.route()
  for turns in 0..route.size {
    before = crossing.start().after_all(route[..turns]) else panic("a move was refused")
    for move in Heading.all.map(way => Move.swing(way)) + [Move.wait] {
      var rally = before.after(move) else continue
      while rally.ball is :flying(_) {
        line = for_rally(rally)
        if not line.contains("funnel") {
          expect (line == "The ball is heading for the sea.") == is_sunk_at_next_mark(rally)
        }

        rally = rally.after(:wait) else panic("a wait was refused")
      }
    }
  }
}
