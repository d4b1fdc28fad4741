// A rally that's changed in another tab, or on another visit.
import test_tabs { open_tab, wait }
import ./helpers { Silence, ask, exhaust, is_at, looked_at, play, said, sail_to, turn }
import ./speaker { Speaker }

with test_tabs, Speaker = Silence {}

const key = "rally/Little Yawning"

test "two tabs on one crossing follow each other, and each stays on its own crossing" {
  first = open_tab("/")
  play(first, "n")
  second = open_tab("/")
  play(first, ". . . . . .")
  expect turn(second) == 7
  second.click("Undo")
  expect turn(first) == 6 and first.is_enabled("Redo")
  sail_to(second, 2)
  play(second, ". .")
  expect first.is_visible("Crossing 1 of 15") and turn(first) == 6
  expect exhaust(first, "Redo") == 1 and turn(second) == 2
}

test "another tab's rally appears as if just opened, with no replay and no sound" {
  tab = open_tab("/")
  play(tab, "n")
  for name in ["w", "s", "l"] { tab.press(name) }
  tones = Speaker.play.calls.size
  tab.store(:local, key, `{"moves":[{"step":"s"},{"swing":"e"},"wait"],"turn":3}`)
  always(() => is_at(tab, ".piece.of-player", 1, 3) and is_at(tab, ".shadow", 3, 3), () => wait(2s))
  expect tones > 0 and Speaker.play.calls.size == tones
  expect tab.screen().contains("[Step, on]") and looked_at(tab) == "next"
  shown = tab.screen()
  tab.reload()
  expect tab.screen() == shown
}

test "the steward keeps his watch, and speaks of the other tab's rally" {
  first = open_tab("/")
  sail_to(first, 2)
  for button in ["How am I doing?", "Show me, move by move"] { _ = ask(first, button) }
  play(open_tab("/"), "n . . n")
  expect said(first)
    == "It can be done in 12 more turns. That would earn a star. Step left, if I may suggest it."
}

test "a press on a rally that's out of date only brings it up to date" {
  tab = open_tab("/")
  play(tab, "n .")
  for button in ["Undo", "Show me, move by move"] { _ = ask(tab, button) }
  later = `{"moves":[{"step":"s"},"wait","wait","wait"],"turn":3}`
  tab.store(:local, key, later, is_heard: false)
  tab.click(each("Undo", "Redo", "Start over", "Wait", "Step right", "Do that"))
  expect turn(tab) == 3 and tab.stored(:local, key) == later
  tab.click("Undo")
  expect turn(tab) == 2 and exhaust(tab, "Redo") == 2
}

test "a save that's erased or spoiled doesn't cost the rally that's on the deck" {
  tab = open_tab("/")
  play(tab, "n .")
  tab.store(:local, key, each(none, "[[[", `{"moves":[{"step":"ne"}],"turn":1}`))
  play(tab, ".")
  tab.reload()
  expect turn(tab) == 3
}

test "a rally that couldn't be saved lasts until another tab saves one, and then stays gone" {
  (first, second) = (open_tab("/"), open_tab("/"))
  play(first, "n")
  first.set_storage_full(true)
  play(first, ". .")
  first.set_storage_full(false)
  sail_to(second, 2)
  play(second, ".")
  expect turn(first) == 3
  sail_to(second, 1)
  second.click("Undo")
  expect turn(first) == 0
  second.click("Redo")
  expect turn(first) == 1
  for number in [2, 1] { sail_to(first, number) }
  expect turn(first) == 1 and first.is_disabled("Redo")
}

test "muting one tab mutes the other, and leaves its rally alone" {
  first = open_tab("/")
  play(first, "n")
  open_tab("/").click("Mute")
  expect first.is_visible("Unmute") and turn(first) == 1
}
