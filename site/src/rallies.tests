import test_tabs { BrowserTab, css, open_tab }
import ./helpers { Silence, exhaust, is_at, play, sail_to, score, status }
import ./speaker { Speaker }

with test_tabs, Speaker = Silence {}

// Ten turns in Bolster Bay, of which the last three are undone.
fn open_in_bolster_bay() -> BrowserTab {
  tab = open_tab("/")
  tab.set_frame_rate(4)
  sail_to(tab, 3)
  play(tab, ". . n w w +n e e !w .")
  for _ in 0..3 { tab.click("Undo") }
  tab
}

fn expect_bolster_bay_as_left(tab: BrowserTab) {
  play(tab, "")
  expect score(tab) == ["0 of 1", "0", "7"]
  expect is_at(tab, ".piece.of-player", 4, 2) and is_at(tab, ".piece.of-wedge", 3, 1)
  expect exhaust(tab, "Redo") == 3 and score(tab)[2] == "10" and is_at(tab, ".shadow", 3, 2)
  expect exhaust(tab, "Undo") == 10 and is_at(tab, ".piece.of-player", 5, 3)
}

test "an unfinished rally and a lost one outlast the chart and a reload" {
  tab = open_in_bolster_bay()
  sail_to(tab, 4)
  play(tab, "!n . .")
  tab.reload()
  expect score(tab)[2] == "3" and status(tab).starts_with("Plop")
  tab.click("Undo")
  expect score(tab)[2] == "2"
  sail_to(tab, 3)
  expect_bolster_bay_as_left(tab)
}

test "a complete rally outlasts Sail on, and can be redone after Start over and a reload" {
  tab = open_tab("/")
  play(tab, "!e . . . . . . . . .")
  tab.click("Sail on")
  sail_to(tab, 1)
  expect status(tab).starts_with("Rally complete in 10 turns.")
  tab.click("Undo")
  expect score(tab)[2] == "9"
  tab.click("Start over")
  tab.reload()
  expect score(tab)[2] == "0" and exhaust(tab, "Redo") == 10
  expect status(tab).starts_with("Rally complete in 10 turns.")
  tab.click("Chart")
  expect tab.texts(css(".best"))[0] == "★ 10 turns"
}
