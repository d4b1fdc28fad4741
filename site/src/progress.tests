// The scores, the stars that help leaves hollow, and the crossing that the page comes back to.
import test_tabs { BrowserTab, css, open_blank_tab, open_tab }
import ./helpers { Silence, click_all, exhaust, first_score, make, play, sail_to, status, turn }
import ./rules/plan { read_moves }
import ./rules/voyage { first_rally, nine_waits }
import ./speaker { Speaker }

with test_tabs, Speaker = Silence {}

const one_roll = ". . . . . . "

test "the chart keeps the best of several rallies, and stars only the shortest" {
  tab = open_tab("/")
  for (lead_in, best) in [(one_roll, "16 turns"), ("", "★ 10 turns"), (one_roll, "★ 10 turns")] {
    play(tab, lead_in + first_rally)
    if lead_in != "" {
      expect status(tab) == "Rally complete in 16 turns. It can be done in 10."
    }

    tab.reload()
    tab.click("Chart")
    expect tab.texts(css(".best"))[..2] == [best, ""]
    expect tab.texts(css(".legend"))[0].starts_with("1 of 15")
    tab.click("Close")
    tab.click("Start over")
  }
}

test "a helped move outlasts undo, redo and a reload, and ★ replaces ☆ but never the reverse" {
  tab = open_tab("/")
  click_all(tab, ["Show me, move by move", "Do that", "That will be all", "Undo"])
  tab.reload()
  tab.click("Redo")
  play(tab, nine_waits)
  expect first_score(tab) == "☆ 10 turns"

  click_all(tab, ["Start over", "How am I doing?"])
  play(tab, first_rally)
  expect first_score(tab) == "★ 10 turns"

  click_all(tab, ["Start over", "Show me, move by move"])
  for _ in 0..10 { tab.click("Do that") }
  expect status(tab).starts_with("Rally complete") and first_score(tab) == "★ 10 turns"
}

test "a move is helped while either kind of showing is on, even if there's nothing to show" {
  (tab, button) = (open_tab("/"), each("Show me where", "Show me, move by move"))
  play(tab, "!e . . . . . . . .")
  click_all(tab, ["How am I doing?", button])
  tab.press("space")
  expect first_score(tab) == "☆ 10 turns"
  tab.click("Chart")
  legend = tab.texts(css(".legend"))[0]
  expect legend.starts_with("1 of 15") and legend.contains("★ marks") and legend.contains("☆ one")
}

test "looking, undoing and redoing while he shows the way cost nothing" {
  tab = open_tab("/")
  play(tab, "!e . .")
  click_all(tab, ["Show me, move by move", "Start over"])
  expect exhaust(tab, "Redo") == 3
  click_all(tab, ["Show me, move by move", "Ask the steward for a hint"])
  play(tab, ". . . . . . .")
  expect first_score(tab) == "★ 10 turns"
}

// Plays the first rally but for its last Wait, with help on some turns, and starts over.
fn open_with_help_on(turns: [Int]) -> BrowserTab {
  tab = open_tab("/")
  tab.click("How am I doing?")
  for done, move in read_moves(first_rally)[..9] {
    if turns.has(done + 1) { tab.click("Show me where") }
    make(tab, move)
    if turns.has(done + 1) { tab.click("Show me where") }
  }

  tab.click("Start over")
  tab
}

test "making one helped move again by hand clears its help, and no other's" {
  helped: List<Int> = each([1], [1, 5], [5])
  tab = open_with_help_on(helped)
  play(tab, "!e")
  if each(false, true) { tab.reload() }
  expect exhaust(tab, "Redo") == 8
  play(tab, ".")
  expect first_score(tab) == (if helped.has(5) { "☆ 10 turns" } else { "★ 10 turns" })
}

test "a move that's made again while he shows the way is helped" {
  tab = open_with_help_on([])
  click_all(tab, ["Show me, move by move", "Do that", "That will be all"])
  expect exhaust(tab, "Redo") == 8
  play(tab, ".")
  expect first_score(tab) == "☆ 10 turns"
}

test "a rally is scored when its last move is made again, and not when it's redone" {
  tab = open_with_help_on([1])
  expect exhaust(tab, "Redo") == 9
  play(tab, ".")
  tab.click("Start over")
  play(tab, "!e")
  expect exhaust(tab, "Redo") == 9 and first_score(tab) == "☆ 10 turns"
  tab.click("Undo")
  play(tab, ".")
  expect first_score(tab) == "★ 10 turns"
}

test "a slower rally leaves ☆ alone, and a slow helped one has its turns but no star" {
  tab = open_tab("/")
  tab.click("Show me, move by move")
  for (moves, best) in [(one_roll + first_rally, "16 turns"), (first_rally, "☆ 10 turns")] {
    play(tab, moves)
    expect first_score(tab) == best
    tab.click("Start over")
  }

  tab.click("That will be all")
  play(tab, one_roll + first_rally)
  expect first_score(tab) == "☆ 10 turns"
}

test "a score and a rally from before help was counted open as unhelped" {
  (tab, is_a_score) = (open_blank_tab(), each(true, false))
  if is_a_score {
    tab.store(
      :local,
      "voyage",
      `{"crossing":"","best_turns":{"Little Yawning":10},"has_sound":true}`,
    )
  } else {
    tab.store(:local, "rally/Little Yawning", `{"moves":[{"swing":"e"}],"turn":1}`)
  }

  tab.visit("/")
  if not is_a_score {
    expect turn(tab) == 1
    play(tab, nine_waits)
  }

  expect first_score(tab) == "★ 10 turns"
}

test "a reload comes back to the same crossing, and saved nonsense to the first" {
  tab = open_tab("/")
  sail_to(tab, 7)
  tab.reload()
  expect tab.is_visible("Crossing 7 of 15")
  tab.store(:local, "voyage", each("[[[", `{"crossing": "Atlantis"}`))
  tab.reload()
  expect tab.is_visible("Crossing 1 of 15")
}
