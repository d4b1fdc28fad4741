import test_tabs { BrowserTab, css, open_tab, wait }
import ./helpers { Silence, is_at, play, sail_to, score }
import ./speaker { Speaker }

with test_tabs, Speaker = Silence {}

fn tap_all(tab: BrowserTab, targets: [Text]) {
  for target in targets {
    tab.tap(target)
    wait(1s)
  }
}

test "in Nocturne Bank a tap aims a swing and another hits it, where one click would" {
  tab = open_tab("/")
  tab.set_frame_rate(4)
  sail_to(tab, 13)
  tap_all(tab, ["Step up", "Step right", "Step up", "Step up", "Step left", "Wedge", "Wedge left"])
  tap_all(tab, ["Swing", "Swing up and left"])
  expect score(tab)[2] == "6" and is_at(tab, ".cross", 2, 2) and is_at(tab, ".ring", 0, 4)
  tap_all(tab, ["Swing left"])
  expect score(tab)[2] == "6" and is_at(tab, ".cross", 2, 1)
  tap_all(tab, ["Swing up and left", "Swing up and left"])
  expect score(tab)[2] == "7" and is_at(tab, ".shadow", 4, 0)
  tap_all(tab, ["Wait"])
  expect score(tab)[2] == "8"
  tap_all(tab, ["Undo", "Undo"])
  play(tab, "!nw")
  expect score(tab)[2] == "7"
}
