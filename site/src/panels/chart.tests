// Sailing from the chart. The scores that it shows are in progress.tests.
import test_tabs { css, open_tab }
import ../helpers { Silence, is_at, play, sail_to, score, turn }
import ../speaker { Speaker }

with test_tabs, Speaker = Silence {}

test "choosing the crossing that's under way keeps its turns, and another starts clean" {
  tab = open_tab("/")
  play(tab, "!e .")
  sail_to(tab, 1)
  expect turn(tab) == 2
  tab.click("Wait")
  sail_to(tab, 15)
  expect score(tab) == ["0 of 2", "1", "0"] and tab.is_disabled("Undo")
  expect tab.count(css(".smear")) == 0 and is_at(tab, ".piece.of-piano", 1, 4)
}
