import test_tabs { css, open_tab }
import ../helpers { Silence, play, sail_to, score }
import ../speaker { Speaker }

with test_tabs, Speaker = Silence {}

test "the steward leads a player who has strayed to the end of the rally" {
  tab = open_tab("/")
  sail_to(tab, 2)
  expect tab.count(css(".steward p")) == 0
  play(tab, ". . w w")
  tab.click("Ask the steward for a hint")
  tab.click("Show me, move by move")
  expect tab.is_visible("“I'd have gone another way on turn 3.”")
  tab.click("Wipe back")
  expect score(tab)[2] == "2" and tab.is_visible("“Step up, if I may suggest it.”")
  for _ in 0..14 { tab.click("Do that") }
  tab.click("Sail on")
  expect tab.is_visible("Ask the steward for a hint")
}

test "keys don't play the game from behind the help" {
  tab = open_tab("/")
  tab.click("How to play")
  tab.press("up")
  tab.press("escape")
  expect tab.count(css("dialog")) == 0 and score(tab)[2] == "0"
  tab.press("up")
  expect score(tab)[2] == "1"
}
