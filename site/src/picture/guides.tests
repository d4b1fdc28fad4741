// The ghosts, and the squares that take a click.
import test_tabs { css, open_tab }
import ../helpers { Silence, is_at, play, sail_to, turn }
import ../speaker { Speaker }

with test_tabs, Speaker = Silence {}

test "ghosts show where the next tilt will leave things" {
  tab = open_tab("/")
  expect tab.count(css(".foreseen")) == 0
  play(tab, ".")
  expect is_at(tab, ".foreseen.of-table", 3, 2) and is_at(tab, ".foreseen.of-sleeper", 6, 0)
}

test "ghosts allow for the step that's being pointed at" {
  tab = open_tab("/")
  play(tab, "e")
  tab.hover("Step right")
  expect is_at(tab, ".foreseen.of-table", 3, 3)
  tab.hover("Undo")
  expect is_at(tab, ".foreseen.of-table", 3, 2)
}

test "aiming marks the deck and the tilts, without taking a turn" {
  tab = open_tab("/")
  tab.click("Swing")
  tab.hover("Swing down and right")
  expect is_at(tab, ".cross", 4, 5) and is_at(tab, ".ring", 6, 7) and turn(tab) == 0
  expect tab.texts(css(".need")).join(",") == ",,bounce,,his bat,,,bounce,,yours"
  tab.click("Step")
  expect tab.count(css(".cross")) == 0 and tab.count(css(".need b")) == 0
  play(tab, "!e . . . . .")
  expect tab.texts(css(".need")).join(",") == ",bounce,,yours,,,,,,"
}

test "the deck itself can be clicked to step, to wait and to swing" {
  tab = open_tab("/")
  tab.click(css("[data-move='Step up']"))
  tab.click(css("[data-move='Wait']"))
  tab.click("Swing")
  tab.click(css("[data-move='Swing right']"))
  play(tab, "")
  expect is_at(tab, ".piece.of-player", 1, 1) and is_at(tab, ".cross", 4, 1)
  expect turn(tab) == 3
}

test "each move is clicked on the squares that it's about" {
  tab = open_tab("/")
  expect tab.attribute(css("[data-move='Wait'] rect"), "transform") == "translate(100 200)"
  expect tab.attribute(css("[data-move='Step down'] rect"), "transform") == "translate(100 300)"
  tab.click("Swing")
  expect tab.attribute(css("[data-move='Swing right'] rect:first-of-type"), "transform")
    == "translate(200 200)"
  expect tab.attribute(css("[data-move='Swing right'] rect:last-of-type"), "transform")
    == "translate(600 200)"
}

test "a swing that won't bounce straight ahead has no faint cross, but takes the same clicks" {
  tab = open_tab("/")
  sail_to(tab, 13)
  play(tab, "n e n n w +w")
  tab.click("Swing")
  expect is_at(tab, "[data-move='Swing down and left'] path", 2, 4)

  (at_piano, at_funnel) = ("[data-move='Swing up and left']", "[data-move='Swing down']")
  expect tab.attribute(css("{at_piano} path"), "transform") == "translate(450 50) rotate(315)"
  expect tab.attribute(css("{at_funnel} path"), "transform") == "translate(550 250) rotate(180)"
  expect tab.attribute(css("{at_piano} rect:last-of-type"), "transform") == "translate(0 -400)"
  expect tab.attribute(css("{at_funnel} rect:last-of-type"), "transform") == "translate(500 600)"
}
