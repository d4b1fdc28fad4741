// How the pieces, the smears, the ball and the ship move through a turn.
import test_tabs { css, open_tab, wait }
import ../helpers { Silence, is_at, play, sail_to }
import ../speaker { Speaker }

with test_tabs, Speaker = Silence {}

test "pieces slide to their squares, and leave smears that fade" {
  tab = open_tab("/")
  play(tab, ".")
  expect tab.count(css(".smear")) == 0
  tab.click("Wait")
  wait(350ms)
  expect not is_at(tab, ".piece.of-table", 3, 4) and not is_at(tab, ".piece.of-table", 3, 2)
  wait(1s)
  expect is_at(tab, ".piece.of-table", 3, 2)
  expect tab.count(css(".smear")) == 2 and tab.attribute(css(".smear.of-table"), "opacity") == "1"
  play(tab, ". . .")
  expect tab.count(css(".smear.of-table")) == 1
}

test "undo wipes away the smears of the turns that it takes back" {
  tab = open_tab("/")
  play(tab, "n .")
  expect tab.count(css(".smear")) == 3
  tab.click("Undo")
  wait(1s)
  expect tab.count(css(".smear")) == 1 and tab.count(css(".smear.of-player")) == 1
}

test "a move made while the picture is still rewinding ends up in the right place" {
  tab = open_tab("/")
  play(tab, "n n e e")
  tab.click("Start over")
  wait(50ms)
  play(tab, "s")
  expect is_at(tab, ".piece.of-player", 1, 3) and is_at(tab, ".piece.of-table", 3, 4)
}

test "the ball moves a square a turn, and its marks show where it will come down" {
  tab = open_tab("/")
  expect tab.count(css(".dots")) == 0 and tab.count(css(".ball")) == 1
  play(tab, "!e")
  expect is_at(tab, ".shadow", 2, 2) and is_at(tab, ".cross", 4, 2)
  expect is_at(tab, ".ring.of-sleeper", 6, 2)
  play(tab, ". .")
  expect is_at(tab, ".ball", 4, 2) and tab.count(css(".cross")) == 0
  play(tab, ". .")
  expect is_at(tab, ".shadow", 6, 2) and is_at(tab, ".cross", 3, 2)
  expect is_at(tab, ".ring.of-player", 1, 2)
}

test "the arc is the same line from the swing to the sleeper's bat, however the ship tilts" {
  tab = open_tab("/")
  var arcs = Set<Text>()
  for move in ["!e", ".", ".", "."] {
    play(tab, move)
    arc = (tab.attribute(css(".behind"), "d") else "") + (tab.attribute(css(".ahead"), "d") else "")
    expect arc.contains("M450 250 h0") and arc.ends_with("M628 217 h0 ")
    arcs.add(arc)
  }

  expect arcs.size == 1
}

test "a lost ball is drawn where it fell" {
  tab = open_tab("/")
  play(tab, "!se . .")
  expect is_at(tab, ".fall", 4, 5) and tab.count(css(".ring")) == 0
}

test "a lost ball makes ripples at sea, and none on the planks or the funnel" {
  (crossing, moves, x, y, ripples) = each(
    (4, "w w w w !e . . . . . . .", 4, 0, 0),
    (1, "n e !e .", 4, 1, 0),
    (1, "!se . .", 4, 5, 2),
  )

  tab = open_tab("/")
  sail_to(tab, crossing)
  play(tab, moves)
  expect is_at(tab, ".ball", x, y) and is_at(tab, ".fall", x, y)
  expect tab.count(css(".fall ellipse")) == ripples
}

test "the ship leans with the tilt that has just happened" {
  tab = open_tab("/")
  for (moves, plating) in [(".", "0 0"), (".", "0 9"), (". .", "0 0"), (".", "0 -9")] {
    play(tab, moves)
    expect tab.attribute(css(".ship > .plating:first-of-type"), "transform")
      == "translate({plating})"
  }
}
