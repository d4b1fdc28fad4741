import random
import test_tabs { BrowserTab, css, open_blank_tab, open_tab, wait }
import ./helpers {
  Silence, deck_shown, exhaust, is_at, make, open_in, play, sail_to, score, status, turn,
}
import ./rules/plan { read_moves }
import ./rules/voyage { crossings, first_rally }
import ./speaker { Speaker }
import ./words

with test_tabs, Speaker = Silence {}

// Ten turns in Bolster Bay, of which the last three are undone.
fn open_in_bolster_bay() -> BrowserTab {
  tab = open_in(3, ". . n w w +n e e !w .")
  for _ in 0..3 { tab.click("Undo") }
  tab
}

fn expect_bolster_bay_as_left(tab: BrowserTab) {
  play(tab, "")
  expect score(tab) == ["0 of 1", "0", "7"]
  expect is_at(tab, ".piece.of-player", 4, 2) and is_at(tab, ".piece.of-wedge", 3, 1)
  expect exhaust(tab, "Redo") == 3 and turn(tab) == 10 and is_at(tab, ".shadow", 3, 2)
  expect exhaust(tab, "Undo") == 10 and is_at(tab, ".piece.of-player", 5, 3)
}

test "an unfinished rally and a lost one outlast the chart and a reload" {
  tab = open_in_bolster_bay()
  sail_to(tab, 4)
  play(tab, "!n . .")
  tab.reload()
  expect turn(tab) == 3 and status(tab).starts_with("Plop")
  tab.click("Undo")
  expect turn(tab) == 2
  sail_to(tab, 3)
  expect_bolster_bay_as_left(tab)
}

test "only a move wipes turns, and no other button or key does" {
  set_time_limit(120s)
  tab = open_in_bolster_bay()
  for button in ["Mute", "Unmute", "How to play", "Close", "Chart", "Close", "Swing", "Wedge"] {
    tab.click(button)
    expect turn(tab) == 7
  }

  for button in ["Ask the steward for a hint", "Show me, move by move", "That will be all"] {
    tab.click(button)
  }

  tab.click("How am I doing?")

  for key in ["s", "up", "escape", "w", "l"] { tab.press(key) }
  sail_to(tab, 3)
  if each(false, true) { tab.reload() }
  expect_bolster_bay_as_left(tab)
}

test "a complete rally outlasts Sail on, and can be redone after Start over and a reload" {
  tab = open_tab("/")
  play(tab, first_rally)
  tab.click("Sail on")
  sail_to(tab, 1)
  expect status(tab).starts_with("Rally complete in 10 turns.")
  tab.click("Undo")
  expect turn(tab) == 9
  tab.click("Start over")
  tab.reload()
  expect turn(tab) == 0 and exhaust(tab, "Redo") == 10
  expect status(tab).starts_with("Rally complete in 10 turns.")
  tab.click("Chart")
  expect tab.texts(css(".best"))[0] == "★ 10 turns"
}

test "a rally opens just where it was, with no replay and no sound" {
  (tab, way_back) = (open_tab("/"), each("a reload", "the chart", "Sail on"))
  sail_to(tab, 2)
  play(tab, ". . n n w w !e .")
  sail_to(tab, 1)
  play(tab, first_rally)
  tones = Speaker.play.calls.size
  if way_back == "Sail on" { tab.click("Sail on") } else { sail_to(tab, 2) }
  if way_back == "a reload" { tab.reload() }
  always(() => is_at(tab, ".piece.of-player", 1, 2) and is_at(tab, ".shadow", 3, 2), () => wait(2s))
  expect tones > 0 and Speaker.play.calls.size == tones
}

test "a ball that was left on the bat is still aimed the way that it was last hit" {
  (tab, is_reloaded) = (open_tab("/"), each(true, false))
  sail_to(tab, 15)
  play(tab, "w w n n !w s +w n . . . . . .")
  if is_reloaded {
    tab.reload()
  } else {
    for number in [1, 15] { sail_to(tab, number) }
  }

  tab.press("space")
  play(tab, "")
  expect is_at(tab, ".cross", 2, 0)
}

test "a save from before rallies were kept opens, and a spoiled rally costs nothing else" {
  spoiled = each(
    `{"moves":[{"step":"s"},{"step":"s"}],"turn":2}`,
    `{"moves":[{"step":"s"},{"step":"s"}],"turn":1}`,
    `{"moves":[{"step":"s"}],"turn":2}`,
    `{"moves":[{"step":"s"}],"turn":-1}`,
    `{"moves":[{"step":"s"}],"turn":1,"first_helped":1}`,
    `{"moves":[{"step":"s"}],"turn":1,"first_helped":-9000000000000000}`,
    `{"moves":[{"step":"s"}],"turn":1,"helped":[1]}`,
    `{"moves":[{"step":"s"}],"turn":1,"helped":[0,-1]}`,
    `{"moves":[{"step":"down"}],"turn":1}`,
    `{"moves":[{"step":"s"}`,
    "",
  )

  tab = open_blank_tab()
  old_save = `{"crossing":"Nod Point","best_turns":{"Little Yawning":10},"has_sound":false}`
  tab.store(:local, "voyage", old_save)
  tab.visit("/")
  expect tab.is_visible("Unmute") and tab.is_visible("Crossing 2 of 15")
  play(tab, ".")
  tab.store(:local, "rally/Bolster Bay", spoiled)
  tab.store(:local, "rally/Forty Winks", `{"moves":[{"step":"s"},"wait"],"turn":1}`)
  tab.reload()
  expect turn(tab) == 1
  sail_to(tab, 3)
  expect turn(tab) == 0 and tab.is_disabled("Redo")
  sail_to(tab, 4)
  expect turn(tab) == 1 and tab.is_enabled("Redo")
  tab.click("Chart")
  expect tab.texts(css(".best"))[0] == "★ 10 turns"
}

test "an older save counts as helped from its first helped move on" {
  text = `{"moves":["wait","wait","wait","wait"],"turn":2,"first_helped":1}`
  log = from_text(crossings[0].start(), text)
  expect log.turn == 2 and log.helped == [1, 2, 3]
}

test "a save names each helped move, and the first of them for an older build" {
  var log = Logbook(crossings[0].start())
  for is_helped in [false, true, false, true] { expect log.play(:wait, is_helped: is_helped) }
  expect to_text(log)
    == `{"moves":["wait","wait","wait","wait"],"turn":4,"first_helped":1,"helped":[1,3]}`
}

test "a rally of three thousand turns comes back, and can be wiped back to its start" {
  set_time_limit(120s)
  tab = open_blank_tab()
  kept = Kept { moves: [:step(:w)] + List.filled(2999, Move.wait), turn: 2998 }
  tab.store(:local, "rally/Little Yawning", json.encode(kept))
  tab.visit("/")
  tab.set_frame_rate(4)
  tab.click("Redo")
  tab.reload()
  expect turn(tab) == 2999 and exhaust(tab, "Redo") == 1
  tab.click("Start over")
  wait(5s)
  expect turn(tab) == 0 and is_at(tab, ".piece.of-player", 1, 2)
}

test "if the browser won't save, it says so, and rallies last until a reload" {
  tab = open_tab("/")
  play(tab, ".")
  expect tab.count(css(".hands [role=alert]")) == 0
  tab.set_storage_full(true)
  play(tab, "n .")
  tab.click("Undo")
  expect tab.has_text(css(".hands [role=alert]"), "This browser won't save")
  sail_to(tab, 2)
  play(tab, ". . .")
  sail_to(tab, 1)
  expect turn(tab) == 2 and tab.is_enabled("Redo")
  sail_to(tab, 2)
  expect turn(tab) == 3
  tab.reload()
  expect tab.is_visible("Crossing 1 of 15") and turn(tab) == 1
}

test "a rally that couldn't be saved gives way to a later change, in this tab or another" {
  (first, second, is_elsewhere) = (open_tab("/"), open_tab("/"), each(true, false))
  first.set_storage_full(true)
  play(first, ". .")
  first.set_storage_full(false)
  if is_elsewhere { play(second, "n") } else { first.click("Undo") }
  for number in [2, 1] { sail_to(first, number) }
  expect turn(first) == 1
}

test "a press that changes nothing doesn't replace another tab's rally" {
  tab = open_tab("/")
  later = `{"moves":[{"step":"n"},"wait"],"turn":2}`
  tab.store(:local, "rally/Little Yawning", later, is_heard: false)
  tab.press(each("z", "y", "r", "w"))
  tab.click("Swing")
  for number in [2, 1] { sail_to(tab, number) }
  expect turn(tab) == 2
}

// A rally as its player remembers it. There's just one for a crossing, whichever tab it's played
// in.
data Memory { done: List<Move> = [], undone: List<Move> = [] }

fn Memory.rally(self, index: Int) -> Rally {
  crossings[index].start().after_all(@done) else panic("a move was refused")
}

// One tab, and the crossing that it should be on.
data Seat { tab: BrowserTab, index: Int = 0 }

fn Seat.expect_to_show(self, memory: Memory) {
  expect @tab.is_visible("Crossing {@index + 1} of 15")
  expect turn(@tab) == memory.done.size
  expect deck_shown(@tab) == words.for_deck(memory.rally(@index).deck)
  expect @tab.is_disabled("Redo") == memory.undone.is_empty()
}

// With `come_back`, a visit that the tab didn't hear of has added a turn, and then a key is
// pressed.
type Deed =
  | play(Move)
  | undo
  | redo
  | start_over
  | sail(Int)
  | reload
  | change_tabs
  | come_back(key: Text)

// With only three crossings, the two tabs often meet.
const moves: List<Deed> = read_moves(". . n e s w +n +w !e !sw").map(move => Deed.play(move))
const voyaging: List<Deed> = [:sail(0), :sail(1), :sail(2), :reload, :change_tabs, :change_tabs]
const returns: List<Deed> = ["z", "y", "r", "space"].map(key => Deed.come_back(key))
const deeds: List<Deed> = moves + voyaging + returns + [:undo, :undo, :redo, :start_over]

// Opening a tab is slow, so this takes a few long walks in place of many short ones.
test "whatever two tabs do, both show each rally as it was left, and only a new move wipes turns" {
  set_time_limit(120s)
  var seats = [Seat { tab: open_tab("/") }, Seat { tab: open_tab("/") }]
  var kept = [Memory {}, Memory {}, Memory {}], last_sailed_to = 0
  var dice = random.new(each(1, 2, 3, 4, 5, 6))
  for _ in 0..150 {
    deed = deeds[dice.below(deeds.size)]
    if deed == :change_tabs { seats.reverse() }
    Seat { tab, index } = copy seats[0]
    edit memory = kept[index]
    before = copy memory
    match deed {
      :play(move) if before.rally(index).refusal(move) is none => {
        make(tab, move)
        memory = Memory { done: before.done + [move] }
        if before.undone.first() == move { memory.undone = before.undone[1..] }
      }
      :undo => {
        tab.press("z")
        if memory.done.pop() is some(move) { memory.undone.insert(0, move) }
      }
      :redo => {
        tab.press("y")
        if not before.undone.is_empty() { memory.done.push(memory.undone.remove(0)) }
      }
      :start_over => {
        tab.press("r")
        memory = Memory { undone: before.done + before.undone }
      }
      :sail(other) if other != index => {
        sail_to(tab, other + 1)
        seats[0].index = other
        last_sailed_to = other
      }
      :reload => {
        tab.reload()
        seats[0].index = last_sailed_to
      }
      :come_back(key) if before.rally(index).refusal(:wait) is none => {
        memory = Memory { done: before.done + [Move.wait] }
        text = json.encode(Kept { moves: memory.done, turn: memory.done.size })
        tab.store(:local, key_for(crossings[index].name), text, is_heard: false)
        tab.press(key)
      }
      else => {}
    }

    for seat in seats { seat.expect_to_show(kept[seat.index]) }
  }

  // All that could be redone is still there too.
  reader = open_tab("/")
  for index, memory in kept {
    sail_to(reader, index + 1)
    expect exhaust(reader, "Redo") == memory.undone.size
    Seat { tab: reader, index }.expect_to_show(Memory { done: memory.done + memory.undone })
  }
}
