// The keyboard, and which button has the focus.
import test_tabs { css, open_tab }
import ./helpers { Silence, is_at, open_in, play, press_all, score, status, turn }
import ./rules/voyage { crossings }
import ./speaker { Speaker }

with test_tabs, Speaker = Silence {}

test "a rally can be played, undone and redone from the keyboard" {
  tab = open_tab("/")
  press_all(tab, "s " + "space ".repeat(12))
  expect score(tab) == ["1 of 1", "0", "10"]
  press_all(tab, "z backspace ctrl+z y")
  expect score(tab) == ["0 of 1", "0", "8"]
  press_all(tab, "r up left down down right right")
  expect is_at(tab, ".piece.of-player", 2, 3) and turn(tab) == 6
}

test "Space waits, even while a button that was clicked still has the focus" {
  tab = open_tab("/")
  tab.click("Step up")
  press_all(tab, "space w")
  expect is_at(tab, ".piece.of-player", 1, 1) and turn(tab) == 2
  expect status(tab) == "You have no wedge in your pocket."
}

test "Space sails on, but only once the finish has been seen" {
  tab = open_tab("/")
  press_all(tab, "s " + "space ".repeat(11))
  expect tab.is_visible("Crossing 1 of 15")
  press_all(tab, "space")
  expect tab.is_visible("Crossing 2 of 15") and turn(tab) == 0
  press_all(tab, "up")
  expect is_at(tab, ".piece.of-player", 3, 3)
}

test "one Enter too many on Wait doesn't sail past the finish" {
  tab = open_tab("/")
  press_all(tab, "s space")
  tab.focus("Wait")
  press_all(tab, "enter ".repeat(10))
  expect status(tab).starts_with("Rally complete in 10 turns.")
}

test "however a rally is finished, no key leaves it until the finish has been seen" {
  set_time_limit(120s)
  (number, button, key) = (each(1, 15), each("Wait", "Redo", "Do that"), each("enter", "space"))
  tab = open_in(number)
  if number > 1 { tab.click("Ask the steward for a hint") }
  tab.click("Show me, move by move")
  play(tab, crossings[number - 1].solution)
  press_all(tab, "z")
  tab.press_in(button, "enter")
  press_all(tab, "{key} {key} {key}")
  expect tab.count(css(".bunting")) == 1 and tab.count(css("dialog")) == 0
  press_all(tab, key)
  expect tab.is_visible(if number == 1 { "Crossing 2 of 15" } else { "Close" })
}

test "Space presses Redo once it's been tabbed to, and wipes nothing" {
  tab = open_tab("/")
  press_all(tab, "up right right z z")
  tab.focus("Undo")
  press_all(tab, "tab space")
  expect is_at(tab, ".piece.of-player", 2, 1) and tab.is_enabled("Redo")
}

// With a turn to undo and one to redo, there are sixteen buttons.
test "on any button that's been tabbed to, Space does what Enter does" {
  set_time_limit(120s)
  route = "tab ".repeat(each(1..=16)) + each("", "tab shift+tab ")
  var screens = List<Text>()
  for key in ["enter", "space"] {
    tab = open_tab("/", browser: key)
    tab.set_frame_rate(4)
    press_all(tab, "up right z {route}{key}")
    screens.push(tab.screen())
  }

  expect screens[0] == screens[1]
}

test "after Tab, Space waits again once the player has gone back to the game" {
  (tab, way_back) = (open_tab("/"), each("a key", "a click", "the chart", "the steward"))
  play(tab, ". . .")
  tab.focus("Step down")
  tab.press("tab")
  expect tab.is_focused("Undo")
  match way_back {
    "a key" => tab.press("z")
    "a click" => tab.click("Undo")
    "the chart" => {
      tab.press("space")
      tab.press_in("How to play", "tab")
      press_all(tab, "space escape")
    }
    else => press_all(tab, "space tab tab tab space")
  }

  expect turn(tab) == 2
  press_all(tab, "space space")
  expect turn(tab) == 4
}

test "keys don't play the game from behind the help" {
  tab = open_tab("/")
  tab.click("How to play")
  tab.press("up")
  tab.press("escape")
  expect tab.count(css("dialog")) == 0 and turn(tab) == 0
  tab.press("up")
  expect turn(tab) == 1
}
