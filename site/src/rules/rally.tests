import ./ball { Striker }
import ./plan { read_deck, read_moves, read_roll }

fn start(plan: Str, roll: Str = "-", returns: Int = 1) -> Rally {
  Rally { roll: read_roll(roll), returns_needed: returns, deck: read_deck(plan), spare_wedges: 1 }
}

fn play(rally: Rally, moves: Str) -> Rally {
  rally.after_all(read_moves(moves)) else panic("a move was refused")
}

fn lost_at(rally: Rally) -> (Int, Int)? {
  :lost(flight) = rally.ball else return none
  (flight.at.x, flight.at.y)
}

test "a shot and its return take ten turns" {
  calm = start("@.TT.Z")
  expect calm.stage() == :serving
  expect play(calm, "!e . . . . . . . .").stage() == :in_play
  done = play(calm, "!e . . . . . . . . .")
  expect done.stage() == :complete and done.refusal(:swing(:e)) == :rally_over
}

test "in a longer rally, a ball that has come back has to be struck at once" {
  back = play(start("@.TT.Z", returns: 2), "!e . . . . . . . . .")
  expect back.stage() == :on_the_bat and back.returns == 1
  for move in read_moves(". e +e") { expect back.refusal(move) == :must_swing }
  expect play(back, "!e . . . . . . . . .").stage() == :complete
}

test "the ball is lost where the table or a bat is missing" {
  expect lost_at(play(start("@TT..Z"), "!e . .")) == (3, 0)
  expect lost_at(play(start("@TTC.Z"), "!e . .")) == (3, 0)
  expect lost_at(play(start("@.TTZ."), "!e . . . .")) == (5, 0)
  expect lost_at(play(start("@..TTZ"), "!e . . . . . . .")) == (2, 0)
  expect lost_at(play(start("@.TT.Z"), "!e e . . . . . . . .")) == (0, 0)
  expect lost_at(play(start("@.TT.Z"), "!nw . .")) == (-3, -3)
}

test "the ball clears the sea, a bollard and a trolley, but not the funnel" {
  expect play(start("@~TToZ"), "!e . . . . . . . . .").stage() == :complete
  expect play(start("@CTT~Z"), "!e . . . . . . . . .").stage() == :complete
  expect lost_at(play(start("@FTT.Z"), "!e")) == (1, 0)
}

test "the ball clears Mr. Fenn, the table, a trolley and a wedge wherever it stays up" {
  (flown, striker) = (each(0, 1, 3), each(Striker.player, Striker.sleeper))
  wedged = Deck { ..read_deck("..@"), wedges: [Square { x: 1, y: 0 }] }
  flight = Flight { at: Square { x: 0, y: 0 }, heading: :e, striker, flown }
  onward = Flight { ..flight, at: Square { x: 1, y: 0 }, flown: flown + 1 }
  for deck in [read_deck(".Z@"), read_deck(".TT@"), read_deck(".C@"), read_deck(".@"), wedged] {
    expect flight.fly(deck) == :flying(onward)
  }
}

test "a serve over Mr. Fenn flies on, and finds nobody at its fifth square" {
  expect lost_at(play(start("@ZTT.."), "!e . . . .")) == (5, 0)
}

test "the table may arrive on the very turn of the bounce, and no later" {
  expect play(start("..TT.Z @.......", roll: "--v"), "!e . .").stage() == :in_play
  expect lost_at(play(start("..TT.Z @.......", roll: "---v"), "!e . .")) == (3, 1)
}

test "the piano turns the ball, which still bounces on its third square" {
  expect lost_at(play(start(".PP. @..."), "!ne . .")) == (3, 2)
  expect lost_at(play(start(".P.. .P.. @..."), "!ne . .")) == (-1, -1)
  expect lost_at(play(start("@.PP"), "!e . .")) == (1, 0)
}

test "every slanting shot is mirrored in the piano's long side" {
  heading = each(Heading.ne, Heading.se, Heading.sw, Heading.nw)
  for (plan, flip) in [("PP @.", 1), ("P. P@", -1)] {
    flight = Flight { at: Square { x: -heading.dx, y: -heading.dy }, heading, striker: :player }
    :flying(turned) = flight.fly(read_deck(plan)) else panic("the ball came down")
    expect (turned.heading.dx, turned.heading.dy) == (heading.dx * flip, -heading.dy * flip)
  }
}

test "a wedge is set before the tilt, and is picked up by stepping on it" {
  wedged = play(start(".Z .. @. ..", roll: "v"), "+e")
  expect wedged.deck.has_at(:sleeper, Square { x: 1, y: 1 })
  expect wedged.refusal(:wedge(:n)) == :no_wedge
  lifted = play(wedged, "e w")
  expect lifted.spare_wedges == 1 and lifted.deck.wedges.is_empty()
  expect lifted.deck.has_at(:sleeper, Square { x: 1, y: 3 })
}

test "steps and wedges need an open square alongside" {
  boxed = start(".o. Z@F")
  for move in read_moves("n e s w +n +e +s +w") { expect boxed.refusal(move) == :blocked }
  for move in read_moves("ne +nw") { expect boxed.refusal(move) == :diagonal }
  expect play(Rally { ..start("@."), spare_wedges: 2 }, "+e").refusal(:wedge(:e)) == :blocked
  expect play(boxed, "!s").refusal(:swing(:s)) == :no_ball
}

test "the roll repeats" {
  expect play(start("@", roll: "^-v"), ".").coming_tilts(4) == [:level, :starboard, :port, :level]
}
