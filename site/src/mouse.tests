// What the picture shows under a mouse that keeps still.
import json
import random
import test_tabs { BrowserTab, css, wait }
import ./helpers {
  Save, Silence, attribute_of, choose_tool_for, is_at, lit, open_in, open_in_window, press_all,
  turn,
}
import ./picture/chalk { center }
import ./picture/shot { dots }
import ./rules/course { course_of }
import ./rules/rally { Move, Rally }
import ./rules/voyage { crossings }
import ./speaker { Speaker }
import ./words

with test_tabs, Speaker = Silence {}

fn click_where_it_is(tab: BrowserTab) {
  tab.pointer_down()
  tab.pointer_up()
  wait(3s)
}

test "in Nocturne Bank, the arc shows that a second Step right would lose the ball" {
  tab = open_in(13, "n e n n w +w !nw w w . . . e")
  expect turn(tab) == 13 and is_at(tab, ".ring", 5, -1)
}

test "the ghosts allow for the button that was clicked, but after a key only once the mouse stirs" {
  tab = open_in(1)
  tab.point_at("Step right", 20.0, 20.0)
  click_where_it_is(tab)
  expect is_at(tab, ".foreseen.of-table", 3, 3)
  press_all(tab, "z right")
  expect is_at(tab, ".foreseen.of-table", 3, 2)
  if each(true, false) { tab.point_at("Step right", 21.0, 20.0) } else { tab.pointer_down() }
  expect is_at(tab, ".foreseen.of-table", 3, 3)
}

test "in Bolster Bay, the ghosts show that another click on the deck would pick the wedge up" {
  tab = open_in(3, ". . w w")
  tab.click("Wedge")
  tab.click(css("[data-move='Wedge right'] rect"))
  wait(3s)
  expect turn(tab) == 5 and is_at(tab, ".foreseen.of-table", 2, 0)
}

test "with the bat raised, there's no arc while a click would only wait" {
  tab = open_in(1)
  tab.click("Swing")
  tab.hover(each("Wait", css("[data-move='Wait'] rect")))
  expect tab.count(css(".dots, .cross, .ring, .need b")) == 0 and lit(tab) == "Swing right"
  tab.hover("Undo")
  expect is_at(tab, ".cross", 4, 2)
}

test "a lifted finger points at nothing, and nor does a mouse that's been left for it" {
  tab = open_in(1)
  if each(true, false) { tab.hover("Step right") }
  tab.finger_down("Step right", 14.0, 14.0)
  if each(true, false) { tab.finger_move("Step right", 18.0, 14.0) }
  tab.finger_up()
  wait(3s)
  expect turn(tab) == 1 and is_at(tab, ".foreseen.of-table", 3, 2)
}

fn moves_made(tab: BrowserTab, crossing: Str) -> List<Move> {
  text = tab.stored(:local, "rally/{crossing}") else return []
  save = json.try_decode<Save>(text) else panic("the save is spoiled")
  save.moves[..save.turn]
}

// Where the ghosts are, and the arc's path.
type Picture = (List<Text>, Text?)

fn drawn(tab: BrowserTab) -> Picture {
  ghosts = List.filled_by(tab.count(css(".foreseen")), i => {
    tab.attribute(css(":nth-child({i + 1} of .foreseen)"), "transform") else ""
  })

  (ghosts, attribute_of(tab, ".dots.ahead", "d"))
}

fn picture_of(move: Move, rally: Rally) -> Picture {
  after = rally.after(move) else panic("the move was refused")
  var ghosts = List<Text>()
  for i, piece in after.deck.pieces {
    if piece != rally.deck.pieces[i] { ghosts.push(center(piece.at).translation()) }
  }

  (ghosts, course_of(rally, move).map(course => dots(course)))
}

// Each walk follows a route, and on the way it strays by clicking again and again in one place.
// That may be near a square's edge, where the ship's lean brings another square under the mouse.
test "wherever the mouse has been left, a click makes the move that's drawn" {
  set_time_limit(120s)
  (number, is_on_deck) = (each(8, 13), each(true, false))
  (tab, crossing) = (open_in_window(1280, 800, number), crossings[number - 1])
  var dice = random.new(number)
  for done, move in crossing.route()[..15] {
    choose_tool_for(tab, move)
    name = words.for_move(move)
    target = if is_on_deck { css("[data-move='{name}'] rect:first-of-type") } else { name }
    box = tab.bounding_box(target)
    shares = [0.12, 0.5, 0.88]
    tab.point_at(target, box.width * shares[dice.below(3)], box.height * shares[dice.below(3)])
    for _ in 0..3 {
      (before, picture) = (moves_made(tab, crossing.name), drawn(tab))
      click_where_it_is(tab)
      made = moves_made(tab, crossing.name).get(before.size) else break
      rally = crossing.start().after_all(before) else panic("a move was refused")
      expect picture == picture_of(made, rally)
    }

    press_all(tab, "z ".repeat(moves_made(tab, crossing.name).size - done - 1))
    expect moves_made(tab, crossing.name) == crossing.route()[..done + 1]
  }
}
