// Saving a rally and opening it again, in one tab.
import test_tabs { BrowserTab, css, open_blank_tab, open_tab, wait }
import ./helpers { Silence, exhaust, is_at, open_in, play, sail_to, score, status, turn }
import ./rules/voyage { crossings, first_rally }
import ./speaker { Speaker }

with test_tabs, Speaker = Silence {}

// Ten turns in Bolster Bay, of which the last three are undone.
pub fn open_in_bolster_bay() -> BrowserTab {
  tab = open_in(3, ". . n w w +n e e !w .")
  for _ in 0..3 { tab.click("Undo") }
  tab
}

pub fn expect_bolster_bay_as_left(tab: BrowserTab) {
  play(tab, "")
  expect score(tab) == ["0 of 1", "0", "7"]
  expect is_at(tab, ".piece.of-player", 4, 2) and is_at(tab, ".piece.of-wedge", 3, 1)
  expect exhaust(tab, "Redo") == 3 and turn(tab) == 10 and is_at(tab, ".shadow", 3, 2)
  expect exhaust(tab, "Undo") == 10 and is_at(tab, ".piece.of-player", 5, 3)
}

test "an unfinished rally and a lost one outlast the chart and a reload" {
  tab = open_in_bolster_bay()
  sail_to(tab, 4)
  play(tab, "!n . .")
  tab.reload()
  expect turn(tab) == 3 and status(tab).starts_with("Plop")
  tab.click("Undo")
  expect turn(tab) == 2
  sail_to(tab, 3)
  expect_bolster_bay_as_left(tab)
}

test "a complete rally outlasts Sail on, and can be redone after Start over and a reload" {
  tab = open_tab("/")
  play(tab, first_rally)
  tab.click("Sail on")
  sail_to(tab, 1)
  expect status(tab).starts_with("Rally complete in 10 turns.")
  tab.click("Undo")
  expect turn(tab) == 9
  tab.click("Start over")
  tab.reload()
  expect turn(tab) == 0 and exhaust(tab, "Redo") == 10
  expect status(tab).starts_with("Rally complete in 10 turns.")
  tab.click("Chart")
  expect tab.texts(css(".best"))[0] == "★ 10 turns"
}

test "a rally opens just where it was, with no replay and no sound" {
  (tab, way_back) = (open_tab("/"), each("a reload", "the chart", "Sail on"))
  sail_to(tab, 2)
  play(tab, ". . n n w w !e .")
  sail_to(tab, 1)
  play(tab, first_rally)
  tones = Speaker.play.calls.size
  if way_back == "Sail on" { tab.click("Sail on") } else { sail_to(tab, 2) }
  if way_back == "a reload" { tab.reload() }
  always(() => is_at(tab, ".piece.of-player", 1, 2) and is_at(tab, ".shadow", 3, 2), () => wait(2s))
  expect tones > 0 and Speaker.play.calls.size == tones
}

test "a save from before rallies were kept opens, and a spoiled rally costs nothing else" {
  spoiled = each(
    `{"moves":[{"step":"s"},{"step":"s"}],"turn":2}`,
    `{"moves":[{"step":"s"},{"step":"s"}],"turn":1}`,
    `{"moves":[{"step":"s"}],"turn":2}`,
    `{"moves":[{"step":"s"}],"turn":-1}`,
    `{"moves":[{"step":"s"}],"turn":1,"first_helped":1}`,
    `{"moves":[{"step":"s"}],"turn":1,"first_helped":-9000000000000000}`,
    `{"moves":[{"step":"s"}],"turn":1,"helped":[1]}`,
    `{"moves":[{"step":"s"}],"turn":1,"helped":[0,-1]}`,
    `{"moves":[{"step":"down"}],"turn":1}`,
    `{"moves":[{"step":"s"}`,
    "",
  )

  tab = open_blank_tab()
  old_save = `{"crossing":"Nod Point","best_turns":{"Little Yawning":10},"has_sound":false}`
  tab.store(:local, "voyage", old_save)
  tab.visit("/")
  expect tab.is_visible("Unmute") and tab.is_visible("Crossing 2 of 15")
  play(tab, ".")
  tab.store(:local, "rally/Bolster Bay", spoiled)
  tab.store(:local, "rally/Forty Winks", `{"moves":[{"step":"s"},"wait"],"turn":1}`)
  tab.reload()
  expect turn(tab) == 1
  sail_to(tab, 3)
  expect turn(tab) == 0 and tab.is_disabled("Redo")
  sail_to(tab, 4)
  expect turn(tab) == 1 and tab.is_enabled("Redo")
  tab.click("Chart")
  expect tab.texts(css(".best"))[0] == "★ 10 turns"
}

test "an older save counts as helped from its first helped move on" {
  text = `{"moves":["wait","wait","wait","wait"],"turn":2,"first_helped":1}`
  log = from_text(crossings[0].start(), text)
  expect log.turn == 2 and log.helped == [1, 2, 3]
}

test "a save names each helped move, and the first of them for an older build" {
  var log = Logbook(crossings[0].start())
  for is_helped in [false, true, false, true] { expect log.play(:wait, is_helped: is_helped) }
  expect to_text(log)
    == `{"moves":["wait","wait","wait","wait"],"turn":4,"first_helped":1,"helped":[1,3]}`
}

test "a rally of three thousand turns comes back, and can be wiped back to its start" {
  set_time_limit(120s)
  tab = open_blank_tab()
  saved = SavedRally { moves: [:step(:w)] + List.filled(2999, Move.wait), turn: 2998 }
  tab.store(:local, "rally/Little Yawning", json.encode(saved))
  tab.visit("/")
  tab.set_frame_rate(4)
  tab.click("Redo")
  tab.reload()
  expect turn(tab) == 2999 and exhaust(tab, "Redo") == 1
  tab.click("Start over")
  wait(5s)
  expect turn(tab) == 0 and is_at(tab, ".piece.of-player", 1, 2)
}

test "if the browser won't save, it says so, and rallies last until a reload" {
  tab = open_tab("/")
  play(tab, ".")
  expect tab.count(css(".hands [role=alert]")) == 0
  tab.set_storage_full(true)
  play(tab, "n .")
  tab.click("Undo")
  expect tab.has_text(css(".hands [role=alert]"), "This browser won't save")
  sail_to(tab, 2)
  play(tab, ". . .")
  sail_to(tab, 1)
  expect turn(tab) == 2 and tab.is_enabled("Redo")
  sail_to(tab, 2)
  expect turn(tab) == 3
  tab.reload()
  expect tab.is_visible("Crossing 1 of 15") and turn(tab) == 1
}
