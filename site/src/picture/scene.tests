import test_tabs { css, open_tab, wait }
import ../helpers { is_at, play }

with test_tabs

test "pieces slide to their squares, and leave smears that fade" {
  tab = open_tab("/")
  play(tab, ".")
  expect tab.count(css(".smear")) == 0
  tab.click("Wait")
  wait(350ms)
  expect not is_at(tab, ".piece.of-table", 3, 4) and not is_at(tab, ".piece.of-table", 3, 2)
  wait(1s)
  expect is_at(tab, ".piece.of-table", 3, 2)
  expect tab.count(css(".smear")) == 2 and tab.attribute(css(".smear.of-table"), "opacity") == "1"
  play(tab, ". . .")
  expect tab.count(css(".smear.of-table")) == 1
}

test "undo wipes away the smears of the turns that it takes back" {
  tab = open_tab("/")
  play(tab, "n .")
  expect tab.count(css(".smear")) == 3
  tab.click("Undo")
  wait(1s)
  expect tab.count(css(".smear")) == 1 and tab.count(css(".smear.of-player")) == 1
}

test "a move made while the picture is still rewinding ends up in the right place" {
  tab = open_tab("/")
  play(tab, "n n e e")
  tab.click("Start over")
  wait(50ms)
  play(tab, "s")
  expect is_at(tab, ".piece.of-player", 1, 3) and is_at(tab, ".piece.of-table", 3, 4)
}
