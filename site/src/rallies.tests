import test_tabs { BrowserTab, css, open_tab }
import ./helpers { Silence, deck_shown, exhaust, is_at, make, play, sail_to, score, status }
import ./rules/rally { Move, Rally }
import ./rules/voyage { crossings }
import ./speaker { Speaker }
import ./words

with test_tabs, Speaker = Silence {}

// Ten turns in Bolster Bay, of which the last three are undone.
fn open_in_bolster_bay() -> BrowserTab {
  tab = open_tab("/")
  tab.set_frame_rate(4)
  sail_to(tab, 3)
  play(tab, ". . n w w +n e e !w .")
  for _ in 0..3 { tab.click("Undo") }
  tab
}

fn expect_bolster_bay_as_left(tab: BrowserTab) {
  play(tab, "")
  expect score(tab) == ["0 of 1", "0", "7"]
  expect is_at(tab, ".piece.of-player", 4, 2) and is_at(tab, ".piece.of-wedge", 3, 1)
  expect exhaust(tab, "Redo") == 3 and score(tab)[2] == "10" and is_at(tab, ".shadow", 3, 2)
  expect exhaust(tab, "Undo") == 10 and is_at(tab, ".piece.of-player", 5, 3)
}

test "an unfinished rally and a lost one outlast the chart and a reload" {
  tab = open_in_bolster_bay()
  sail_to(tab, 4)
  play(tab, "!n . .")
  tab.reload()
  expect score(tab)[2] == "3" and status(tab).starts_with("Plop")
  tab.click("Undo")
  expect score(tab)[2] == "2"
  sail_to(tab, 3)
  expect_bolster_bay_as_left(tab)
}

test "a complete rally outlasts Sail on, and can be redone after Start over and a reload" {
  tab = open_tab("/")
  play(tab, "!e . . . . . . . . .")
  tab.click("Sail on")
  sail_to(tab, 1)
  expect status(tab).starts_with("Rally complete in 10 turns.")
  tab.click("Undo")
  expect score(tab)[2] == "9"
  tab.click("Start over")
  tab.reload()
  expect score(tab)[2] == "0" and exhaust(tab, "Redo") == 10
  expect status(tab).starts_with("Rally complete in 10 turns.")
  tab.click("Chart")
  expect tab.texts(css(".best"))[0] == "★ 10 turns"
}

// A rally as its player remembers it.
data Memory { done: List<Move> = [], undone: List<Move> = [] }

// One tab, and the rally that it should be showing.
data Seat { tab: BrowserTab, index: Int = 0, memory: Memory = Memory {} }

fn Seat.rally(self) -> Rally {
  crossings[@index].start().after_all(@memory.done) else panic("a move was refused")
}

fn Seat.expect_as_remembered(self) {
  expect @tab.is_visible("Crossing {@index + 1} of 15")
  expect score(@tab)[2] == "{@memory.done.size}"
  expect deck_shown(@tab) == words.for_deck(@rally().deck)
  expect @tab.is_disabled("Redo") == @memory.undone.is_empty()
}

// With only three crossings, the two tabs often meet.
type Near = Int where 0 <= it < 3
type Deed = play(Move) | undo | redo | start_over | sail(Near) | reload | change_tabs
type Deeds = List<Deed> where it.size <= 24

test "whatever two tabs do, each crossing opens as it was last changed" (deeds: Deeds) {
  set_time_limit(120s)
  var seats = [Seat { tab: open_tab("/") }, Seat { tab: open_tab("/") }]
  var kept = [Memory {}, Memory {}, Memory {}], last_sailed_to = 0
  for deed in deeds {
    if deed == :change_tabs { seats.reverse() }
    edit seat = seats[0]
    (tab, before) = (seat.tab, copy seat.memory)
    match deed {
      :play(move) if seat.rally().refusal(move) is none => {
        make(tab, move)
        seat.memory = Memory { done: before.done + [move] }
      }
      :undo => {
        tab.press("z")
        if seat.memory.done.pop() is some(move) { seat.memory.undone.insert(0, move) }
      }
      :redo => {
        tab.press("y")
        if not before.undone.is_empty() { seat.memory.done.push(seat.memory.undone.remove(0)) }
      }
      :start_over => {
        tab.press("r")
        seat.memory = Memory { undone: before.done + before.undone }
      }
      :sail(index) if index != seat.index => {
        sail_to(tab, index + 1)
        seat = Seat { tab, index, memory: kept[index] }
        last_sailed_to = index
      }
      :reload => {
        tab.reload()
        seat = Seat { tab, index: last_sailed_to, memory: kept[last_sailed_to] }
      }
      else => {}
    }

    if deed is not :sail(_) | :reload and seat.memory != before { kept[seat.index] = seat.memory }
    for each_seat in seats { each_seat.expect_as_remembered() }
  }

  // All that could be redone is still there too.
  reader = open_tab("/")
  for index, memory in kept {
    sail_to(reader, index + 1)
    expect exhaust(reader, "Redo") == memory.undone.size
    seat = Seat { tab: reader, index, memory: Memory { done: memory.done + memory.undone } }
    seat.expect_as_remembered()
  }
}
