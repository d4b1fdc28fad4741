import ./rules/plan { read_deck, read_moves, read_roll }

fn report(plan: Str, moves: Str) -> Text {
  start = Rally { roll: read_roll("-"), returns_needed: 1, deck: read_deck(plan) }
  for_rally(start.after_all(read_moves(moves)) else panic("a move was refused"))
}

test "each way of losing the ball is told as it happened" {
  expect report("@F", "!e").contains("hit the funnel")
  expect report("@..C", "!e . .").contains("in the tea")
  expect report("@..PP", "!e . .").contains("inside the piano")
  expect report("@..Z", "!e . .").contains("no table")
  expect report("@.TT.", "!e . . . .").contains("in the sea")
  expect report("@.TT..", "!e . . . .").starts_with("Mr. Fenn wasn't there")
  expect report("@.TT.Z", "!e e . . . . . . . .").starts_with("You weren't there")
}
