import test_tabs { BrowserTab, css, open_blank_tab, open_tab }
import ./helpers { Silence, click_all, exhaust, is_at, make, play, sail_to, score, status, turn }
import ./rules/plan { read_moves }
import ./rules/voyage { first_rally, nine_waits }
import ./speaker { Speaker }

with test_tabs, Speaker = Silence {}

const one_roll = ". . . . . . "

test "the whole voyage can be sailed" {
  set_time_limit(120s)
  tab = open_tab("/")
  tab.set_frame_rate(4)
  for index, stop in crossings {
    if index > 0 { tab.click("Sail on") }
    expect tab.is_visible("Crossing {index + 1} of 15")
    play(tab, stop.solution)
    expect status(tab).ends_with("It can't be done in fewer.")
  }

  tab.click("Look back at the chart")
  expect tab.texts(css(".legend"))[0].starts_with("15 of 15 rallies complete.")
}

test "the chart keeps the best of several rallies, and stars only the shortest" {
  tab = open_tab("/")
  for (lead_in, best) in [(one_roll, "16 turns"), ("", "★ 10 turns"), (one_roll, "★ 10 turns")] {
    play(tab, lead_in + first_rally)
    if lead_in != "" {
      expect status(tab) == "Rally complete in 16 turns. It can be done in 10."
    }

    tab.reload()
    tab.click("Chart")
    expect tab.texts(css(".best"))[..2] == [best, ""]
    expect tab.texts(css(".legend"))[0].starts_with("1 of 15")
    tab.click("Close")
    tab.click("Start over")
  }
}

fn first_score(tab: BrowserTab) -> Text {
  tab.click("Chart")
  shown = tab.texts(css(".best"))[0]
  tab.click("Close")
  shown
}

test "a helped move outlasts undo, redo and a reload, and ★ replaces ☆ but never the reverse" {
  tab = open_tab("/")
  click_all(tab, ["Show me, move by move", "Do that", "That will be all", "Undo"])
  tab.reload()
  tab.click("Redo")
  play(tab, nine_waits)
  expect first_score(tab) == "☆ 10 turns"

  click_all(tab, ["Start over", "How am I doing?"])
  play(tab, first_rally)
  expect first_score(tab) == "★ 10 turns"

  click_all(tab, ["Start over", "Show me, move by move"])
  for _ in 0..10 { tab.click("Do that") }
  expect status(tab).starts_with("Rally complete") and first_score(tab) == "★ 10 turns"
}

test "a move is helped while either kind of showing is on, even if there's nothing to show" {
  (tab, button) = (open_tab("/"), each("Show me where", "Show me, move by move"))
  play(tab, "!e . . . . . . . .")
  click_all(tab, ["How am I doing?", button])
  tab.press("space")
  expect first_score(tab) == "☆ 10 turns"
  tab.click("Chart")
  legend = tab.texts(css(".legend"))[0]
  expect legend.starts_with("1 of 15") and legend.contains("★ marks") and legend.contains("☆ one")
}

test "looking, undoing and redoing while he shows the way cost nothing" {
  tab = open_tab("/")
  play(tab, "!e . .")
  click_all(tab, ["Show me, move by move", "Start over"])
  expect exhaust(tab, "Redo") == 3
  click_all(tab, ["Show me, move by move", "Ask the steward for a hint"])
  play(tab, ". . . . . . .")
  expect first_score(tab) == "★ 10 turns"
}

// Plays the first rally but for its last Wait, with help on some turns, and starts over.
fn open_with_help_on(turns: [Int]) -> BrowserTab {
  tab = open_tab("/")
  tab.click("How am I doing?")
  for done, move in read_moves(first_rally)[..9] {
    if turns.has(done + 1) { tab.click("Show me where") }
    make(tab, move)
    if turns.has(done + 1) { tab.click("Show me where") }
  }

  tab.click("Start over")
  tab
}

test "making one helped move again by hand clears its help, and no other's" {
  helped: List<Int> = each([1], [1, 5], [5])
  tab = open_with_help_on(helped)
  play(tab, "!e")
  if each(false, true) { tab.reload() }
  expect exhaust(tab, "Redo") == 8
  play(tab, ".")
  expect first_score(tab) == (if helped.has(5) { "☆ 10 turns" } else { "★ 10 turns" })
}

test "a move that's made again while he shows the way is helped" {
  tab = open_with_help_on([])
  click_all(tab, ["Show me, move by move", "Do that", "That will be all"])
  expect exhaust(tab, "Redo") == 8
  play(tab, ".")
  expect first_score(tab) == "☆ 10 turns"
}

test "a rally is scored when its last move is made again, and not when it's redone" {
  tab = open_with_help_on([1])
  expect exhaust(tab, "Redo") == 9
  play(tab, ".")
  tab.click("Start over")
  play(tab, "!e")
  expect exhaust(tab, "Redo") == 9 and first_score(tab) == "☆ 10 turns"
  tab.click("Undo")
  play(tab, ".")
  expect first_score(tab) == "★ 10 turns"
}

test "a slower rally leaves ☆ alone, and a slow helped one has its turns but no star" {
  tab = open_tab("/")
  tab.click("Show me, move by move")
  for (moves, best) in [(one_roll + first_rally, "16 turns"), (first_rally, "☆ 10 turns")] {
    play(tab, moves)
    expect first_score(tab) == best
    tab.click("Start over")
  }

  tab.click("That will be all")
  play(tab, one_roll + first_rally)
  expect first_score(tab) == "☆ 10 turns"
}

test "a helped rally in one tab doesn't cost the ★ that another has just earned" {
  (first, second) = (open_tab("/"), open_tab("/"))
  first.click("Show me, move by move")
  play(second, first_rally)
  click_all(first, ["Undo", "Do that"])
  expect status(first).starts_with("Rally complete in 10 turns.")
  expect first_score(first) == "★ 10 turns" and first_score(second) == "★ 10 turns"
}

test "a score and a rally from before help was counted open as unhelped" {
  (tab, is_a_score) = (open_blank_tab(), each(true, false))
  if is_a_score {
    tab.store(
      :local,
      "voyage",
      `{"crossing":"","best_turns":{"Little Yawning":10},"has_sound":true}`,
    )
  } else {
    tab.store(:local, "rally/Little Yawning", `{"moves":[{"swing":"e"}],"turn":1}`)
  }

  tab.visit("/")
  if not is_a_score {
    expect turn(tab) == 1
    play(tab, nine_waits)
  }

  expect first_score(tab) == "★ 10 turns"
}

test "a reload comes back to the same crossing, and saved nonsense to the first" {
  tab = open_tab("/")
  sail_to(tab, 7)
  tab.reload()
  expect tab.is_visible("Crossing 7 of 15")
  tab.store(:local, "voyage", each("[[[", `{"crossing": "Atlantis"}`))
  tab.reload()
  expect tab.is_visible("Crossing 1 of 15")
}

test "two tabs both keep their rallies" {
  (first, second) = (open_tab("/"), open_tab("/"))
  sail_to(second, 2)
  play(first, first_rally)
  play(second, crossings[1].solution)
  first.click("Chart")
  expect first.texts(css(".best"))[..3] == ["★ 10 turns", "★ 16 turns", ""]
}

test "choosing the crossing that's under way keeps its turns, and another starts clean" {
  tab = open_tab("/")
  play(tab, "!e .")
  sail_to(tab, 1)
  expect turn(tab) == 2
  tab.click("Wait")
  sail_to(tab, 15)
  expect score(tab) == ["0 of 2", "1", "0"] and tab.is_disabled("Undo")
  expect tab.count(css(".smear")) == 0 and is_at(tab, ".piece.of-piano", 1, 4)
}

test "a wedge leaves the pocket when it's set, and comes back when it's stepped on" {
  tab = open_tab("/")
  sail_to(tab, 3)
  tab.press("w")
  tab.press("right")
  play(tab, "")
  expect is_at(tab, ".piece.of-wedge", 6, 3) and score(tab)[1] == "0"
  play(tab, "e")
  expect tab.count(css(".piece.of-wedge")) == 0 and score(tab)[1] == "1"
}

test "a ball that comes back in a longer rally raises the bat, and Space sends it the same way" {
  tab = open_tab("/")
  sail_to(tab, 15)
  play(tab, "w w n n !w s +w n . . . . . .")
  expect status(tab) == "It's back on your bat. Swing again."
  tab.click("Wait")
  expect status(tab).ends_with("Swing!") and score(tab) == ["1 of 2", "0", "14"]
  tab.press("space")
  play(tab, "")
  expect is_at(tab, ".cross", 2, 0)
}

test "muting is remembered" {
  tab = open_tab("/")
  tab.click("Mute")
  tab.reload()
  tab.click("Unmute")
  expect tab.is_visible("Mute")
}
