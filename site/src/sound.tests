import test_tabs { open_tab }
import ./helpers { Silence, play, turn }

test "a swing and a bounce are heard, but not an undo, nor anything once muted"
    with test_tabs, Speaker = Silence {} {
  tab = open_tab("/")
  for move in ["!e", ".", "."] { play(tab, move) }
  expect Speaker.play.calls.map(call => call.args.tone.frequency) == [620.0, 82.0, 1180.0]
  tab.click("Start over")
  play(tab, "")
  tab.click("Mute")
  play(tab, "!e . .")
  expect Speaker.play.calls.size == 3
}

test "the browser's own speaker plays without a fault" with test_tabs {
  tab = open_tab("/")
  play(tab, "!e . .")
  expect turn(tab) == 3
}

test "muting is remembered" with test_tabs, Speaker = Silence {} {
  tab = open_tab("/")
  tab.click("Mute")
  tab.reload()
  tab.click("Unmute")
  expect tab.is_visible("Mute")
}
