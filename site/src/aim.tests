// Which way the bat is aimed, when nobody has aimed it on this turn.
import test_tabs { BrowserTab, open_tab }
import ./helpers { Silence, exhaust, lit, play, press_all, sail_to, score }
import ./speaker { Speaker }

with test_tabs, Speaker = Silence {}

fn start_over_and_reload(crossing: Int, moves: Str) -> BrowserTab {
  tab = open_tab("/")
  tab.set_frame_rate(4)
  sail_to(tab, crossing)
  play(tab, moves)
  tab.click("Start over")
  tab.reload()
  tab
}

test "redoing to the second swing in Port Reveille aims it, so Space keeps the turns after it" {
  tab = start_over_and_reload(15, "w w n n !w s +w n . . . . . . !w . . . . . . . . .")
  press_all(tab, "y ".repeat(14))
  expect lit(tab) == "Swing left"
  tab.press("space")
  expect score(tab)[2] == "15" and exhaust(tab, "Redo") == 9
}

test "so does making the moves again in Lullaby Strait" {
  tab = start_over_and_reload(9, "+e s w s !se . .")
  press_all(tab, "w right down left down s space")
  expect score(tab)[2] == "5" and exhaust(tab, "Redo") == 2
}
