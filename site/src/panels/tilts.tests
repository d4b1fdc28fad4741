// The coming tilts, and looking ahead by them. That they stay in view is in layout.tests.
import test_tabs { css, open_tab }
import ../helpers {
  Silence, exhaust, has_one_at, is_at, looked_at, open_in, play, press_all, status, tap_all, turn,
}
import ../rules/rally { Move }
import ../rules/voyage { crossings }
import ../speaker { Speaker }

with test_tabs, Speaker = Silence {}

test "ten tilts are shown, even once the ball is lost" {
  tab = open_tab("/")
  expect tab.texts(css(".tilt")).join(" ")
    == "level port port level starboard starboard level port port level"
  play(tab, "!n . .")
  expect status(tab).starts_with("Plop.")
  expect tab.texts(css(".tilt")).join(" ")
    == "level starboard starboard level port port level starboard starboard level"
  expect tab.attribute(css(".tilts li:nth-child(2) .arrow path"), "transform") == "rotate(180)"
}

test "pointing at a later tilt shows the deck as it will be then" {
  tab = open_tab("/")
  play(tab, ". .")
  tab.hover(css(".tilts li:nth-child(2)"))
  expect tab.count(css(".foreseen")) == 0
  tab.hover(css(".tilts li:nth-child(3)"))
  expect is_at(tab, ".foreseen.of-table", 3, 4) and is_at(tab, ".foreseen.of-sleeper", 6, 2)
  tab.hover("Undo")
  expect tab.count(css(".foreseen")) == 0
}

test "pointing at any of the ten tilts puts the ghosts where waiting would leave things" {
  set_time_limit(120s)
  index = each(0..crossings.size)
  (tab, start) = (open_in(index + 1, frame_rate: 2), crossings[index].start())
  for waits in 1..=10 {
    tab.hover(css(".tilts li:nth-child({waits})"))
    later = start.after_all(List.filled(waits, Move.wait)) else panic("a wait was refused")
    var moved = 0
    for i, piece in later.deck.pieces {
      if piece == start.deck.pieces[i] { continue }
      expect has_one_at(tab, ".foreseen.of-{piece.kind.name}", piece.at)
      moved += 1
    }

    expect tab.count(css(".foreseen")) == moved
  }
}

test "L looks further ahead, until the next move" {
  tab = open_tab("/")
  press_all(tab, "l")
  expect is_at(tab, ".foreseen.of-table", 3, 2) and looked_at(tab) == "2"
  press_all(tab, "space")
  expect looked_at(tab) == "next"
}

test "L goes round the ten tilts, until a tool is chosen" {
  tab = open_tab("/")
  for (keys, tilt) in [("l ".repeat(9), "10"), ("l", "next"), ("l l", "3"), ("s", "next")] {
    press_all(tab, keys)
    expect looked_at(tab) == tilt
  }

  press_all(tab, "space space ctrl+z ctrl+z ctrl+shift+z")
  expect turn(tab) == 1 and exhaust(tab, "Redo") == 1
}

test "L looks further ahead from the move that the mouse is on" {
  tab = open_in(1, "e")
  tab.hover("Step right")
  press_all(tab, "shift l")
  expect is_at(tab, ".foreseen.of-table", 3, 3) and looked_at(tab) == "2"
}

test "while the keys play, the tilts slide under a resting mouse and it looks at none of them" {
  tab = open_in(1)
  tab.set_reduced_motion(true)
  tab.point_at(css(".tilts li:nth-child(4)"), 20.0, 20.0)
  expect looked_at(tab) == "4"
  press_all(tab, "space")
  expect looked_at(tab) == "next"
  tab.point_at(css(".tilts li:nth-child(4)"), 21.0, 20.0)
  expect looked_at(tab) == "4"
}

test "a tilt that a finger has tapped stays looked at, until the next move" {
  tab = open_tab("/")
  tap_all(tab, ["Step right", css(".tilts li:nth-child(4)")])
  expect looked_at(tab) == "4"
  tap_all(tab, ["Wait"])
  expect looked_at(tab) == "next"
}
