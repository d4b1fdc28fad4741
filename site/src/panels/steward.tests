// What the steward says. His marks are in picture/cue.tests.
import test_tabs { BrowserTab, css, wait }
import ../helpers {
  Silence, ask, click_all, deck_shown, exhaust, is_at, open_in, play, said, sail_to, status, turn,
}
import ../rules/plan { read_moves }
import ../rules/voyage { nine_waits }
import ../speaker { Speaker }

with test_tabs, Speaker = Silence {}

const no_serve = "I can't see a serve in the next ten turns."

// No time passes here, so he has none to think in. `left` counts any turns after these moves.
fn follow(tab: BrowserTab, moves: Str, left: Int = 0) {
  way = read_moves(moves)
  for done, move in way {
    turns = way.size - done + left
    count = if turns == 1 { "1 more turn" } else { "{turns} more turns" }
    expect said(tab).starts_with("It can be done in {count}.")
    expect said(tab).ends_with(". {words.for_move(move)}, if I may suggest it.")
    tab.click("Do that")
  }
}

test "in Nod Point he finds the star from off the route, and a slower way later on" {
  tab = open_in(2, "n .")
  expect tab.count(css(".steward p")) == 0
  expect ask(tab) == "It can be done in 14 more turns. That would earn a star."
  expect not tab.is_visible("Do that") and not tab.is_visible("Wipe back")
  tab.click("Show me, move by move")
  follow(tab, ". n w w !e {nine_waits}")
  expect status(tab).starts_with("Rally complete in 16 turns.") and tab.count(css(".steward")) == 0

  tab.click("Start over")
  play(tab, ". . .")
  expect said(tab) == "It can be done in 14 more turns. Step left, if I may suggest it."
  follow(tab, "w w n n !e {nine_waits}")
  tab.click("Sail on")
  expect tab.is_visible("Ask the steward for a hint") and said(tab) == ""
}

test "the steward leads a player who has strayed to the end of the rally, from under the hint" {
  tab = open_in(2, ". . w w")
  tab.click("Ask the steward for a hint")
  expect tab.is_visible("How am I doing?")
  expect ask(tab, "Show me, move by move").starts_with("It can be done in 12 more turns.")
  follow(tab, "n n !e {nine_waits}")
  expect status(tab).starts_with("Rally complete in 16 turns.")
}

test "in Forty Winks he knows when the ball is past saving, and wipes back to the last chance" {
  tab = open_in(4)
  _ = ask(tab)
  play(tab, "w w w w !e . .")
  expect said(tab) == "It can be done in 7 more turns. That would earn a star."
  play(tab, ".")
  expect said(tab) == "This ball is past saving. There was a way at turn 7."
  expect status(tab).starts_with("The ball needs")
  play(tab, ". . . .")
  expect said(tab) == "This ball is past saving. There was a way at turn 7."
  expect status(tab).ends_with("nobody need know.")
  tab.click("Wipe back")
  expect turn(tab) == 7 and exhaust(tab, "Redo") == 5
  tab.click("Show me, move by move")
  expect not tab.is_visible("Do that")
  tab.click("Wipe back")
  follow(tab, "e s e . w n w")
  expect status(tab).starts_with("Rally complete in 14 turns.")
}

test "in Bolster Bay he sees a serve on the tenth move, and none beyond it" {
  tab = open_in(3, ". . . .")
  expect ask(tab) == "It can be done in 19 more turns."
  tab.click("Start over")
  play(tab, "e")
  expect said(tab) == "It can be done in 17 more turns. That would earn a star."
  for move in ["e", "w"] {
    play(tab, move)
    expect said(tab) == "{no_serve} There was a way at turn 1."
  }
}

test "in Port Reveille he plans both returns" {
  tab = open_in(15)
  _ = ask(tab)
  play(tab, ".")
  expect said(tab) == "It can be done in 29 more turns."
  play(tab, "n")
  expect said(tab) == "{no_serve} There was a way at turn 1."
  tab.click("Start over")
  play(tab, "w w n n !w . .")
  expect said(tab) == "It can be done in 17 more turns. That would earn a star."
  tab.click("Show me, move by move")
  follow(tab, "s . e . w +w n !w {nine_waits}")
  expect status(tab).starts_with("Rally complete in 24 turns.")
}

test "a move that's made while he thinks isn't held up, and he never speaks of the turn before" {
  set_time_limit(120s)
  tab = open_in(6, ".")
  tab.click("How am I doing?")
  if each(false, true) { wait(5ms) }
  expect said(tab) == "One moment…" and not tab.is_visible("Wipe back")
  always(
    () => not said(tab).contains("turn 0"),
    () => {
      tab.click("Wait")
      expect turn(tab) == 2 and said(tab) == "One moment…"
      wait(1s)
    },
  )
  expect said(tab) == "It can be done in 19 more turns."
  expect ask(tab, "Undo") == "{no_serve} There was a way at turn 0." and tab.is_enabled("Redo")
}

test "he has no Do that while he thinks" {
  tab = open_in(2)
  _ = ask(tab)
  tab.click("Show me, move by move")
  expect tab.is_visible("Do that")
  tab.click("Step up")
  expect said(tab) == "One moment…" and not tab.is_visible("Do that")
  wait(1s)
  expect tab.is_visible("Do that")
}

test "his watch ends when he's dismissed, at another crossing or at a reload, even in mid-thought" {
  tab = open_in(15, ".")
  click_all(tab, ["How am I doing?", "Show me, move by move"])
  expect said(tab) == "One moment…"
  match each("dismissed", "the chart", "a reload") {
    "dismissed" => tab.click("That will be all")
    "the chart" => sail_to(tab, 2)
    else => tab.reload()
  }

  always(() => said(tab) == "", () => wait(1s))
  expect ask(tab).starts_with("It can be done in") and not tab.is_visible("Do that")
}

test "asking him changes nothing in the rally or in what's saved" {
  tab = open_in(3, "e e w")
  tab.click("Undo")
  (deck, saved) = (deck_shown(tab), tab.stored(:local, "rally/Bolster Bay"))
  for button in [
    "How am I doing?",
    "Ask the steward for a hint",
    "Show me, move by move",
    "Show me where",
  ] {
    expect ask(tab, button) == "{no_serve} There was a way at turn 1."
  }

  tab.click("That will be all")
  expect deck_shown(tab) == deck and tab.stored(:local, "rally/Bolster Bay") == saved
  expect turn(tab) == 2 and exhaust(tab, "Redo") == 1
}

test "the hint for Sleepwalker's Reach names the square that the star's serve is aimed at" {
  tab = open_in(12, "w +n s w !ne")
  tab.click("Ask the steward for a hint")
  expect tab.texts(css(".steward p")) == [
    "“Mr. Fenn and the trolley take turns on the launch. While it's his turn, serve on the slant at the square above the gangway, from the bottom rail, with a wedge to keep the table out of the stern.”",
  ]

  // The gangway is at row 2 column 7.
  expect is_at(tab, ".ring", 6, 0)
}
