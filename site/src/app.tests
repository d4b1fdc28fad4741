// The page as a whole, from a first rally to the end of the voyage.
import test_tabs { css, open_tab }
import ./helpers { Silence, first_score, is_at, play, press_all, score, status }
import ./rules/voyage { crossings }

with test_tabs, Speaker = Silence {}

test "the first rally goes as README.md shows it" {
  tab = open_tab("/")
  for (keys, line) in [
    ("s", "Choose which way to hit. With the keys, the arrows aim and Space swings."),
    ("space", "The ball needs the table under the cross in 2 turns."),
    ("space space", "The ball needs Mr. Fenn in the ring in 2 turns."),
    ("space space", "The ball needs the table under the cross in 3 turns."),
    ("space space space space space", "Rally complete in 10 turns. It can't be done in fewer."),
  ] {
    press_all(tab, keys)
    expect status(tab) == line
  }

  expect tab.is_visible("Sail on") and first_score(tab) == "★ 10 turns"
}

test "the first rally can be played with the buttons, and is reported as it goes" {
  tab = open_tab("/")
  play(tab, "!e")
  expect status(tab) == "The ball needs the table under the cross in 2 turns."
  play(tab, ". . .")
  expect status(tab) == "The ball needs Mr. Fenn in the ring after the next tilt."
  expect is_at(tab, ".piece.of-table", 3, 2) and is_at(tab, ".piece.of-sleeper", 6, 0)
  play(tab, ". . . .")
  expect status(tab) == "The ball needs you in the ring in 2 turns."
  expect score(tab) == ["0 of 1", "0", "8"]
  play(tab, ". .")
  expect status(tab).starts_with("Rally complete in 10 turns.")
  expect score(tab) == ["1 of 1", "0", "10"] and tab.count(css(".bunting")) == 1
  tab.click("Undo")
  expect tab.count(css(".bunting")) == 0
}

test "clicking about at random breaks nothing" {
  set_time_limit(120s)
  tab = open_tab("/")
  tab.set_frame_rate(10)
  tab.run_random_steps(150)
}

test "the whole voyage can be sailed" {
  set_time_limit(120s)
  tab = open_tab("/")
  tab.set_frame_rate(4)
  for index, stop in crossings {
    if index > 0 { tab.click("Sail on") }
    expect tab.is_visible("Crossing {index + 1} of 15")
    play(tab, stop.solution)
    expect status(tab).ends_with("It can't be done in fewer.")
  }

  tab.click("Look back at the chart")
  expect tab.texts(css(".legend"))[0].starts_with("15 of 15 rallies complete.")
}
