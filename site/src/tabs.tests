// Rallies, scores and settings that are changed in another tab, or on another visit.
import json
import random
import test_tabs { BrowserTab, css, open_tab, wait }
import ./helpers {
  Save, Silence, ask, click_all, deck_shown, exhaust, first_score, is_at, looked_at, make, play,
  said, sail_to, status, turn,
}
import ./rules/plan { read_moves }
import ./rules/rally { Move, Rally }
import ./rules/voyage { crossings, first_rally }
import ./speaker { Speaker }
import ./words

with test_tabs, Speaker = Silence {}

const first_key = "rally/Little Yawning"

test "two tabs on one crossing follow each other, and each stays on its own crossing" {
  first = open_tab("/")
  play(first, "n")
  second = open_tab("/")
  play(first, ". . . . . .")
  expect turn(second) == 7
  second.click("Undo")
  expect turn(first) == 6 and first.is_enabled("Redo")
  sail_to(second, 2)
  play(second, ". .")
  expect first.is_visible("Crossing 1 of 15") and turn(first) == 6
  expect exhaust(first, "Redo") == 1 and turn(second) == 2
}

test "another tab's rally appears as if just opened, with no replay and no sound" {
  tab = open_tab("/")
  play(tab, "n")
  for name in ["w", "s", "l"] { tab.press(name) }
  tones = Speaker.play.calls.size
  tab.store(:local, first_key, `{"moves":[{"step":"s"},{"swing":"e"},"wait"],"turn":3}`)
  always(() => is_at(tab, ".piece.of-player", 1, 3) and is_at(tab, ".shadow", 3, 3), () => wait(2s))
  expect tones > 0 and Speaker.play.calls.size == tones
  expect tab.screen().contains("[Step, on]") and looked_at(tab) == "next"
  shown = tab.screen()
  tab.reload()
  expect tab.screen() == shown
}

test "the steward keeps his watch, and speaks of the other tab's rally" {
  first = open_tab("/")
  sail_to(first, 2)
  for button in ["How am I doing?", "Show me, move by move"] { _ = ask(first, button) }
  play(open_tab("/"), "n . . n")
  expect said(first)
    == "It can be done in 12 more turns. That would earn a star. Step left, if I may suggest it."
}

test "a press on a rally that's out of date only brings it up to date" {
  tab = open_tab("/")
  play(tab, "n .")
  for button in ["Undo", "Show me, move by move"] { _ = ask(tab, button) }
  later = `{"moves":[{"step":"s"},"wait","wait","wait"],"turn":3}`
  tab.store(:local, first_key, later, is_heard: false)
  tab.click(each("Undo", "Redo", "Start over", "Wait", "Step right", "Do that"))
  expect turn(tab) == 3 and tab.stored(:local, first_key) == later
  tab.click("Undo")
  expect turn(tab) == 2 and exhaust(tab, "Redo") == 2
}

test "a save that's erased or spoiled doesn't cost the rally that's on the deck" {
  tab = open_tab("/")
  play(tab, "n .")
  tab.store(:local, first_key, each(none, "[[[", `{"moves":[{"step":"ne"}],"turn":1}`))
  play(tab, ".")
  tab.reload()
  expect turn(tab) == 3
}

test "a rally that couldn't be saved lasts until another tab saves one, and then stays gone" {
  (first, second) = (open_tab("/"), open_tab("/"))
  play(first, "n")
  first.set_storage_full(true)
  play(first, ". .")
  first.set_storage_full(false)
  sail_to(second, 2)
  play(second, ".")
  expect turn(first) == 3
  sail_to(second, 1)
  second.click("Undo")
  expect turn(first) == 0
  second.click("Redo")
  expect turn(first) == 1
  for number in [2, 1] { sail_to(first, number) }
  expect turn(first) == 1 and first.is_disabled("Redo")
}

test "muting one tab mutes the other, and leaves its rally alone" {
  first = open_tab("/")
  play(first, "n")
  open_tab("/").click("Mute")
  expect first.is_visible("Unmute") and turn(first) == 1
}

test "two tabs both keep their rallies" {
  (first, second) = (open_tab("/"), open_tab("/"))
  sail_to(second, 2)
  play(first, first_rally)
  play(second, crossings[1].solution)
  first.click("Chart")
  expect first.texts(css(".best"))[..3] == ["★ 10 turns", "★ 16 turns", ""]
}

test "a helped rally in one tab doesn't cost the ★ that another has just earned" {
  (first, second) = (open_tab("/"), open_tab("/"))
  first.click("Show me, move by move")
  play(second, first_rally)
  click_all(first, ["Undo", "Do that"])
  expect status(first).starts_with("Rally complete in 10 turns.")
  expect first_score(first) == "★ 10 turns" and first_score(second) == "★ 10 turns"
}

test "a rally that couldn't be saved gives way to a later change, in this tab or another" {
  (first, second, is_elsewhere) = (open_tab("/"), open_tab("/"), each(true, false))
  first.set_storage_full(true)
  play(first, ". .")
  first.set_storage_full(false)
  if is_elsewhere { play(second, "n") } else { first.click("Undo") }
  for number in [2, 1] { sail_to(first, number) }
  expect turn(first) == 1
}

test "a press that changes nothing doesn't replace another tab's rally" {
  tab = open_tab("/")
  later = `{"moves":[{"step":"n"},"wait"],"turn":2}`
  tab.store(:local, first_key, later, is_heard: false)
  tab.press(each("z", "y", "r", "w"))
  tab.click("Swing")
  for number in [2, 1] { sail_to(tab, number) }
  expect turn(tab) == 2
}

// A rally as its player remembers it. There's just one for a crossing, whichever tab it's played
// in.
data Memory { done: List<Move> = [], undone: List<Move> = [] }

fn Memory.rally(self, index: Int) -> Rally {
  crossings[index].start().after_all(@done) else panic("a move was refused")
}

// One tab, and the crossing that it should be on.
data Seat { tab: BrowserTab, index: Int = 0 }

fn Seat.expect_to_show(self, memory: Memory) {
  expect @tab.is_visible("Crossing {@index + 1} of 15")
  expect turn(@tab) == memory.done.size
  expect deck_shown(@tab) == words.for_deck(memory.rally(@index).deck)
  expect @tab.is_disabled("Redo") == memory.undone.is_empty()
}

// With `come_back`, a visit that the tab didn't hear of has added a turn, and then a key is
// pressed.
type Deed =
  | play(Move)
  | undo
  | redo
  | start_over
  | sail(Int)
  | reload
  | change_tabs
  | come_back(key: Text)

// With only three crossings, the two tabs often meet.
const moves: List<Deed> = read_moves(". . n e s w +n +w !e !sw").map(move => Deed.play(move))
const voyaging: List<Deed> = [:sail(0), :sail(1), :sail(2), :reload, :change_tabs, :change_tabs]
const returns: List<Deed> = ["z", "y", "r", "space"].map(key => Deed.come_back(key))
const deeds: List<Deed> = moves + voyaging + returns + [:undo, :undo, :redo, :start_over]

// Opening a tab is slow, so this takes a few long walks in place of many short ones.
test "whatever two tabs do, both show each rally as it was left, and only a new move wipes turns" {
  set_time_limit(120s)
  var seats = [Seat { tab: open_tab("/") }, Seat { tab: open_tab("/") }]
  var kept = [Memory {}, Memory {}, Memory {}], last_sailed_to = 0
  var dice = random.new(each(1, 2, 3, 4, 5, 6))
  for _ in 0..150 {
    deed = deeds[dice.below(deeds.size)]
    if deed == :change_tabs { seats.reverse() }
    Seat { tab, index } = copy seats[0]
    edit memory = kept[index]
    before = copy memory
    match deed {
      :play(move) if before.rally(index).refusal(move) is none => {
        make(tab, move)
        memory = Memory { done: before.done + [move] }
        if before.undone.first() == move { memory.undone = before.undone[1..] }
      }
      :undo => {
        tab.press("z")
        if memory.done.pop() is some(move) { memory.undone.insert(0, move) }
      }
      :redo => {
        tab.press("y")
        if not before.undone.is_empty() { memory.done.push(memory.undone.remove(0)) }
      }
      :start_over => {
        tab.press("r")
        memory = Memory { undone: before.done + before.undone }
      }
      :sail(other) if other != index => {
        sail_to(tab, other + 1)
        seats[0].index = other
        last_sailed_to = other
      }
      :reload => {
        tab.reload()
        seats[0].index = last_sailed_to
      }
      :come_back(key) if before.rally(index).refusal(:wait) is none => {
        memory = Memory { done: before.done + [Move.wait] }
        text = json.encode(Save { moves: memory.done, turn: memory.done.size })
        tab.store(:local, "rally/{crossings[index].name}", text, is_heard: false)
        tab.press(key)
      }
      else => {}
    }

    for seat in seats { seat.expect_to_show(kept[seat.index]) }
  }

  // All that could be redone is still there too.
  reader = open_tab("/")
  for index, memory in kept {
    sail_to(reader, index + 1)
    expect exhaust(reader, "Redo") == memory.undone.size
    Seat { tab: reader, index }.expect_to_show(Memory { done: memory.done + memory.undone })
  }
}
