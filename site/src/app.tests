import test_tabs { css, open_tab }
import ./helpers { Silence, is_at, play, score, status, turn }

with test_tabs, Speaker = Silence {}

test "the first crossing is drawn as its plan has it" {
  tab = open_tab("/")
  expect tab.attribute(css(".piece.of-player"), "transform") == "translate(150 250)"
  expect tab.attribute(css(".piece.of-sleeper"), "transform") == "translate(650 250)"
  expect tab.attribute(css(".piece.of-table"), "transform") == "translate(350 450)"
  expect tab.attribute(css(".funnel"), "transform") == "translate(450 150)"
  expect tab.attribute(css(".bollard"), "transform") == "translate(650 350)"
}

test "the first rally can be played with the buttons, and is reported as it goes" {
  tab = open_tab("/")
  play(tab, "!e")
  expect status(tab) == "The ball needs the table under the cross in 2 turns."
  play(tab, ". . .")
  expect status(tab) == "The ball needs Mr. Fenn in the ring after the next tilt."
  expect is_at(tab, ".piece.of-table", 3, 2) and is_at(tab, ".piece.of-sleeper", 6, 0)
  play(tab, ". . . .")
  expect status(tab) == "The ball needs you in the ring in 2 turns."
  expect score(tab) == ["0 of 1", "0", "8"]
  play(tab, ". .")
  expect status(tab).starts_with("Rally complete in 10 turns.")
  expect score(tab) == ["1 of 1", "0", "10"] and tab.count(css(".bunting")) == 1
  tab.click("Undo")
  expect tab.count(css(".bunting")) == 0
}

test "ten tilts are shown, even once the ball is lost" {
  tab = open_tab("/")
  expect tab.texts(css(".tilt")).join(" ")
    == "level port port level starboard starboard level port port level"
  play(tab, "!n . .")
  expect status(tab).starts_with("Plop.")
  expect tab.texts(css(".tilt")).join(" ")
    == "level starboard starboard level port port level starboard starboard level"
  expect tab.attribute(css(".tilts li:nth-child(2) .arrow path"), "transform") == "rotate(180)"
}

test "a refused move says why, and takes no turn" {
  tab = open_tab("/")
  tab.click("Wedge")
  expect status(tab) == "You have no wedge in your pocket."
  play(tab, "w w")
  expect status(tab) == "There's no room there." and turn(tab) == 1
  play(tab, "!e")
  tab.click("Swing")
  expect status(tab) == "The ball is still in the air."
}

test "a lost ball can be undone, and starting over can be redone" {
  tab = open_tab("/")
  expect tab.is_disabled("Undo") and tab.is_disabled("Redo")
  play(tab, "s !e . .")
  expect status(tab).starts_with("There was no table under the bounce.")
  tab.click("Undo")
  expect status(tab) == "The ball needs the table under the cross after the next tilt."
  tab.click("Start over")
  play(tab, "")
  expect is_at(tab, ".piece.of-player", 1, 2) and is_at(tab, ".piece.of-table", 3, 4)
  tab.click("Redo")
  play(tab, "e")
  expect is_at(tab, ".piece.of-player", 2, 3) and tab.is_disabled("Redo")
}

test "every way of undoing goes back through a long rally, a turn at a time" {
  set_time_limit(120s)
  key: Str? = each(none, "z", "backspace", "ctrl+z")
  tab = open_tab("/")
  tab.set_frame_rate(4)
  play(tab, "w " + ". ".repeat(128) + "n")
  for reached in reverse 0..130 {
    if key is some(name) { tab.press(name) } else { tab.click("Undo") }
    expect turn(tab) == reached
  }

  play(tab, "")
  expect tab.is_disabled("Undo") and is_at(tab, ".piece.of-player", 1, 2)
}

test "a long rally can be started over, and all of it redone" {
  set_time_limit(120s)
  uses_keys = each(false, true)
  tab = open_tab("/")
  tab.set_frame_rate(4)
  play(tab, "w " + ". ".repeat(128) + "n")
  if uses_keys { tab.press("r") } else { tab.click("Start over") }
  for reached in 0..130 {
    expect turn(tab) == reached
    if uses_keys { tab.press("y") } else { tab.click("Redo") }
  }

  play(tab, "")
  expect tab.is_disabled("Redo") and is_at(tab, ".piece.of-player", 0, 1)
}

test "the slate fits a phone and a tablet" {
  tab = open_tab("/")
  tab.resize(each(340, 900), 800)
  expect not tab.overflows_horizontally(css("html"))
}

test "the picture is described in words" {
  tab = open_tab("/")
  expect tab.attribute(css(".scene [role=img]"), "aria-label")
    == "You are at row 3 column 2. "
      + "Mr. Fenn is at row 3 column 7. The table is at row 5 column 4 and row 5 column 5. "
      + "At row 2 column 5: funnel. At row 4 column 7: bollard."
}

test "a swing that's only been chosen asks which way, and undo drops it" {
  tab = open_tab("/")
  play(tab, ".")
  tab.click("Swing")
  expect status(tab).starts_with("Choose which way to hit.")
  tab.click("Undo")
  expect status(tab).starts_with("Swing when you're ready.")
}

test "clicking about at random breaks nothing" {
  set_time_limit(120s)
  tab = open_tab("/")
  tab.set_frame_rate(10)
  tab.run_random_steps(150)
}
