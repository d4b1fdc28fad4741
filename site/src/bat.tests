// Which way the bat is aimed. How a tap aims it before it hits is in touch.tests.
import random
import test_tabs { BrowserTab, css, open_tab }
import ./helpers {
  Silence, exhaust, is_at, lit, open_in, play, press_all, sail_to, score, status, turn,
}
import ./rules/grid { Heading }
import ./rules/plan { read_moves }
import ./rules/rally { Move }
import ./speaker { Speaker }

with test_tabs, Speaker = Silence {}

fn start_over_and_reload(crossing: Int, moves: Str) -> BrowserTab {
  tab = open_in(crossing, moves)
  tab.click("Start over")
  tab.reload()
  tab
}

test "redoing to the second swing in Port Reveille aims it, so Space keeps the turns after it" {
  tab = start_over_and_reload(15, "w w n n !w s +w n . . . . . . !w . . . . . . . . .")
  press_all(tab, "y ".repeat(14))
  expect lit(tab) == "Swing left"
  tab.press("space")
  expect turn(tab) == 15 and exhaust(tab, "Redo") == 9
}

test "so does making the moves again in Lullaby Strait" {
  tab = start_over_and_reload(9, "+e s w s !se . .")
  press_all(tab, "w right down left down s space")
  expect turn(tab) == 5 and exhaust(tab, "Redo") == 2
}

// The bat can be raised on turns 0 to 4, and on turn 14.
const two_swings = "w w n n !w s +w n . . . . . . !s ."
const stops = [0, 3, 4, 4, 5, 14, 14, 16]

type Means = undo_and_redo | start_over | same_moves | reload | chart | another_tab

fn undo_or_redo(tab: BrowserTab, from: Int, to: Int) {
  for _ in to..from { tab.press("z") }
  for _ in from..to { tab.press("y") }
}

// A swing is made just as it's aimed.
table keys_for(move: Move) -> Str {
  :step(:n) => "up"
  :step(:s) => "down"
  :step(:w) => "left"
  :wedge(_) => "w left"
  :swing(_) => "s space"
  else      => "space"
}

fn last_swing(moves: [Move]) -> Heading? {
  moves.filter_map(move => if move is :swing(way) { way } else { none }).last()
}

test "however a turn is reached, the bat is aimed at its undone swing, or else as it last was" {
  set_time_limit(120s)
  (tab, moves) = (start_over_and_reload(15, two_swings), read_moves(two_swings))
  other = open_tab("/")
  var dice = random.new(each(1, 2, 3)), reached = 0, last_aimed = Heading.e
  for _ in 0..30 {
    (means, goal) = (Means.all[dice.below(Means.all.size)], stops[dice.below(stops.size)])
    if goal == reached or (means == :same_moves and goal < reached) { continue }
    match means {
      :start_over => {
        tab.press("r")
        undo_or_redo(tab, 0, goal)
      }
      :same_moves => for move in moves[reached..goal] {
        for key in keys_for(move).words() { tab.press(key) }
      }
      :another_tab => undo_or_redo(other, reached, goal)
      else => undo_or_redo(tab, reached, goal)
    }

    if means == :reload { tab.reload() }
    if means == :chart {
      for number in [1, 15] { sail_to(tab, number) }
    }

    if means == :same_moves {
      last_aimed = last_swing(moves[reached..goal]) else last_aimed
    }

    if means is :reload | :chart | :another_tab { last_aimed = last_swing(moves[..goal]) else :e }
    reached = goal
    expect turn(tab) == reached
    if reached > 4 and reached != 14 { continue }

    aim = if moves[reached] is :swing(way) { way } else { last_aimed }
    tab.press("s")
    expect lit(tab) == "Swing {aim.words}"
    tab.press("escape")

    // An arrow takes it from there, and it stays put when the bat is lowered.
    if reached != 4 or dice.below(2) == 0 { continue }
    for key in ["s", "up", "escape", "s"] { tab.press(key) }
    last_aimed = :nw
    expect lit(tab) == "Swing up and left"
    for key in ["z", "y"] { tab.press(key) }
  }

  expect reached + exhaust(tab, "Redo") == moves.size
}

test "a resting mouse doesn't aim the bat, but once it stirs, its aim outlasts its leaving" {
  tab = open_tab("/")
  tab.point_at("Step up", 20.0, 20.0)
  tab.press("s")
  expect lit(tab) == "Swing right"
  tab.point_at("Swing up", 21.0, 20.0)
  expect lit(tab) == "Swing up"
  tab.point_at(css(".slate"), 4.0, 200.0)
  press_all(tab, "space")
  expect turn(tab) == 1 and is_at(tab, ".shadow", 1, 1)
}

test "a ball that comes back in a longer rally raises the bat, and Space sends it the same way" {
  tab = open_tab("/")
  sail_to(tab, 15)
  play(tab, "w w n n !w s +w n . . . . . .")
  expect status(tab) == "It's back on your bat. Swing again."
  tab.click("Wait")
  expect status(tab).ends_with("Swing!") and score(tab) == ["1 of 2", "0", "14"]
  tab.press("space")
  play(tab, "")
  expect is_at(tab, ".cross", 2, 0)
}

test "a ball that was left on the bat is still aimed the way that it was last hit" {
  (tab, is_reloaded) = (open_tab("/"), each(true, false))
  sail_to(tab, 15)
  play(tab, "w w n n !w s +w n . . . . . .")
  if is_reloaded {
    tab.reload()
  } else {
    for number in [1, 15] { sail_to(tab, number) }
  }

  tab.press("space")
  play(tab, "")
  expect is_at(tab, ".cross", 2, 0)
}

test "the arrows bring the aim round a notch at a time, and Escape lowers the bat" {
  tab = open_tab("/")
  press_all(tab, "s down")
  expect is_at(tab, ".cross", 4, 5)
  press_all(tab, "down down")
  expect is_at(tab, ".cross", 1, 5)
  press_all(tab, "up left")
  expect is_at(tab, ".cross", -2, -1) and turn(tab) == 0
  press_all(tab, "escape space")
  expect tab.count(css(".cross")) == 0 and turn(tab) == 1
}

test "in The Elevenses, the click that catches the ball aims it the way that another would hit" {
  tab = open_in(8, "n n n e !e . . e s +e . . n w")
  expect turn(tab) == 14 and lit(tab) == "Swing left" and is_at(tab, ".cross", -2, 1)
  tab.hover("Undo")
  expect lit(tab) == "Swing left"
}
