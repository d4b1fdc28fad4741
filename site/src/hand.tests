// Choosing a tool, and the moves that are made or refused with it.
import test_tabs { css, open_tab }
import ./helpers { Silence, is_at, play, sail_to, score, status, turn }
import ./speaker { Speaker }

with test_tabs, Speaker = Silence {}

test "a refused move says why, and takes no turn" {
  tab = open_tab("/")
  tab.click("Wedge")
  expect status(tab) == "You have no wedge in your pocket."
  play(tab, "w w")
  expect status(tab) == "There's no room there." and turn(tab) == 1
  play(tab, "!e")
  tab.click("Swing")
  expect status(tab) == "The ball is still in the air."
}

test "a swing that's only been chosen asks which way, and undo drops it" {
  tab = open_tab("/")
  play(tab, ".")
  tab.click("Swing")
  expect status(tab).starts_with("Choose which way to hit.")
  tab.click("Undo")
  expect status(tab).starts_with("Swing when you're ready.")
}

test "a wedge leaves the pocket when it's set, and comes back when it's stepped on" {
  tab = open_tab("/")
  sail_to(tab, 3)
  tab.press("w")
  tab.press("right")
  play(tab, "")
  expect is_at(tab, ".piece.of-wedge", 6, 3) and score(tab)[1] == "0"
  play(tab, "e")
  expect tab.count(css(".piece.of-wedge")) == 0 and score(tab)[1] == "1"
}
