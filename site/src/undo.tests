// Undo, Redo and Start over, and which moves wipe the undone turns.
import test_tabs { BrowserTab, css, open_tab, wait }
import ./helpers { Silence, click_all, exhaust, is_at, open_in, play, sail_to, score, status, turn }
import ./rallies { expect_bolster_bay_as_left, open_in_bolster_bay }
import ./speaker { Speaker }

with test_tabs, Speaker = Silence {}

fn open_with_undos(crossing: Int, moves: Str, undos: Int) -> BrowserTab {
  tab = open_in(crossing, moves)
  for _ in 0..undos { tab.click("Undo") }
  tab
}

test "a lost ball can be undone, and starting over can be redone" {
  tab = open_tab("/")
  expect tab.is_disabled("Undo") and tab.is_disabled("Redo")
  play(tab, "s !e . .")
  expect status(tab).starts_with("There was no table under the bounce.")
  tab.click("Undo")
  expect status(tab) == "The ball needs the table under the cross after the next tilt."
  tab.click("Start over")
  play(tab, "")
  expect is_at(tab, ".piece.of-player", 1, 2) and is_at(tab, ".piece.of-table", 3, 4)
  tab.click("Redo")
  play(tab, "e")
  expect is_at(tab, ".piece.of-player", 2, 3) and tab.is_disabled("Redo")
}

test "every way of undoing goes back through a long rally, a turn at a time" {
  set_time_limit(120s)
  key: Str? = each(none, "z", "backspace", "ctrl+z")
  tab = open_tab("/")
  tab.set_frame_rate(4)
  play(tab, "w " + ". ".repeat(128) + "n")
  for reached in reverse 0..130 {
    if key is some(name) { tab.press(name) } else { tab.click("Undo") }
    expect turn(tab) == reached
  }

  play(tab, "")
  expect tab.is_disabled("Undo") and is_at(tab, ".piece.of-player", 1, 2)
}

test "a long rally can be started over, and all of it redone" {
  set_time_limit(120s)
  uses_keys = each(false, true)
  tab = open_tab("/")
  tab.set_frame_rate(4)
  play(tab, "w " + ". ".repeat(128) + "n")
  if uses_keys { tab.press("r") } else { tab.click("Start over") }
  for reached in 0..130 {
    expect turn(tab) == reached
    if uses_keys { tab.press("y") } else { tab.click("Redo") }
  }

  play(tab, "")
  expect tab.is_disabled("Redo") and is_at(tab, ".piece.of-player", 0, 1)
}

test "only a move wipes turns, and no other button or key does" {
  set_time_limit(120s)
  tab = open_in_bolster_bay()
  for button in ["Mute", "Unmute", "How to play", "Close", "Chart", "Close", "Swing", "Wedge"] {
    tab.click(button)
    expect turn(tab) == 7
  }

  for button in ["Ask the steward for a hint", "Show me, move by move", "That will be all"] {
    tab.click(button)
  }

  tab.click("How am I doing?")

  for key in ["s", "up", "escape", "w", "l"] { tab.press(key) }
  sail_to(tab, 3)
  if each(false, true) { tab.reload() }
  expect_bolster_bay_as_left(tab)
}

test "the Wait that was undone keeps the turns after it" {
  tab = open_with_undos(1, "!e . . . .", 3)
  play(tab, ".")
  expect turn(tab) == 3 and exhaust(tab, "Redo") == 2 and turn(tab) == 5
}

test "a different move wipes them, and the old move doesn't bring them back" {
  tab = open_with_undos(1, "!e . . . .", 3)
  play(tab, "n")
  expect turn(tab) == 3 and tab.is_disabled("Redo")
  tab.click("Undo")
  play(tab, ".")
  expect turn(tab) == 3 and tab.is_disabled("Redo")
}

const bolster_bay = ". . n w w +n e e !w . ."

test "the same wedge keeps them, and a swing another way doesn't" {
  tab = open_with_undos(3, bolster_bay, 6)
  play(tab, "+n")
  expect score(tab)[1..] == ["0", "6"] and exhaust(tab, "Redo") == 5
  for _ in 0..5 { tab.click("Undo") }
  for _ in 0..2 { tab.click("Redo") }
  play(tab, "!e")
  expect turn(tab) == 9 and tab.is_disabled("Redo")
}

test "a step up isn't a wedge up" {
  tab = open_with_undos(3, bolster_bay, 6)
  play(tab, "n")
  expect turn(tab) == 6 and tab.is_disabled("Redo")
}

test "an opening that's walked again with the keys keeps the rest, through the chart and a reload" {
  tab = open_with_undos(4, "w w w w !e . . . . . . .", 0)
  expect turn(tab) == 12
  for key in ["r", "left", "left", "left", "left", "s", "space"] { tab.press(key) }
  for number in [2, 4] { sail_to(tab, number) }
  tab.reload()
  expect turn(tab) == 5 and exhaust(tab, "Redo") == 7
  expect status(tab) == "There was no table under the bounce. Undo, and nobody need know."
}

test "moves on the buttons and the deck mix with Redo, and the last one completes the rally" {
  tab = open_with_undos(2, ". . n n w w !e . . . . . . . . .", 0)
  for target in ["Start over", "Wait", "Redo", css("[data-move='Step up'] rect")] {
    tab.click(target)
  }

  expect turn(tab) == 3
  for _ in 0..12 { tab.click("Redo") }
  play(tab, ".")
  expect status(tab) == "Rally complete in 16 turns. It can't be done in fewer."
  expect tab.is_disabled("Redo")
}

test "a refused move wipes nothing" {
  tab = open_with_undos(2, "n . . .", 2)
  tab.press("left")
  expect status(tab) == "There's no room there."
  expect turn(tab) == 2 and exhaust(tab, "Redo") == 2
  for _ in 0..2 { tab.click("Undo") }
  play(tab, ".")
  expect exhaust(tab, "Redo") == 1
}

test "taps that only aim wipe nothing, and nor does the tap that hits the same shot" {
  tab = open_with_undos(4, "w w w w !e . .", 3)
  for target in ["Swing", "Swing up", "Swing right"] {
    tab.tap(target)
    wait(1s)
  }

  expect turn(tab) == 4
  tab.tap("Swing right")
  expect turn(tab) == 5 and exhaust(tab, "Redo") == 2
}

test "five presses of Space after Start over keep the rest of 130 turns" {
  set_time_limit(120s)
  tab = open_with_undos(1, ". ".repeat(130), 0)
  tab.click("Start over")
  for _ in 0..5 { tab.press("space") }
  expect turn(tab) == 5 and exhaust(tab, "Redo") == 125 and turn(tab) == 130
}

test "the steward's Do that keeps them too, after Wipe back" {
  tab = open_with_undos(4, "w w w w !e . . . .", 0)
  tab.click("How am I doing?")
  wait(1s)
  click_all(tab, ["Wipe back", "Undo", "Undo", "Undo", "Show me, move by move"])
  wait(1s)
  tab.click("Do that")
  expect turn(tab) == 5 and exhaust(tab, "Redo") == 4
}

test "a move that's made again is heard as it was, even while the picture is still rewinding" {
  tab = open_with_undos(1, "", 0)
  for move in ["!e", ".", "."] { play(tab, move) }
  tab.click("Start over")
  if each(false, true) { wait(3s) }
  for move in ["!e", ".", "."] { play(tab, move) }
  expect Speaker.play.calls.map(call => call.args.tone.frequency)
    == [620.0, 82.0, 1180.0, 620.0, 82.0, 1180.0]
}

test "How to play says that the same move keeps the turns after it" {
  tab = open_tab("/")
  tab.click("How to play")
  expect tab.has_text(
    css("dialog"),
    "If you make the move that Redo would bring back, you can still redo the turns after it.",
  )
}
