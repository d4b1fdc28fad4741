// No claim says what's drawn, so these read the board back on every crossing.
import test_tabs { BrowserTab, css, open_tab, wait }
import ./helpers { Silence, has_one_at, make, open_in }
import ./rules/rally { Rally }
import ./rules/voyage { crossings }
import ./speaker { Speaker }

with test_tabs, Speaker = Silence {}

// The word and the arrow's turn for each letter of a roll.
table sign_for(letter: u8) -> (Str, Str?) {
  '^'  => ("port", "rotate(0)")
  '>'  => ("bow", "rotate(90)")
  'v'  => ("starboard", "rotate(180)")
  '<'  => ("stern", "rotate(270)")
  else => ("level", none)
}

fn expect_tilts(tab: BrowserTab, roll: Str, turn: Int) {
  signs = List.filled_by(10, later => sign_for(roll[(turn + later) % roll.size]))
  expect tab.texts(css(".tilt")).join(" ") == signs.map(sign => sign.0).join(" ")
  for later, sign in signs {
    expect tab.attribute(css(".tilts li:nth-child({later + 1}) path"), "transform") == sign.1
  }
}

fn expect_deck(tab: BrowserTab, rally: Rally) {
  deck = rally.deck
  expect tab.count(css(".piece")) == deck.pieces.size + deck.wedges.size + 1
  expect has_one_at(tab, ".piece.of-player", deck.player)
  for piece in deck.pieces {
    expect has_one_at(tab, ".piece.of-{piece.kind.name}", piece.at)
  }

  for wedge in deck.wedges { expect has_one_at(tab, ".piece.of-wedge", wedge) }
  if rally.ball is :flying(ball) {
    expect has_one_at(tab, ".shadow", ball.at)
  } else {
    expect tab.count(css(".shadow")) == 0
  }
}

test "the tilts and the deck are shown truly on each turn of a rally, and as each is undone" {
  set_time_limit(120s)
  index = each(0..crossings.size)
  (tab, crossing, route) =
    (open_in(index + 1, frame_rate: 2), crossings[index], crossings[index].route())
  for step in 1..=2 * route.size {
    if step <= route.size { make(tab, route[step - 1]) } else { tab.click("Undo") }
    wait(2s)
    turn = min(step, 2 * route.size - step)
    expect_tilts(tab, crossing.roll, turn)
    expect_deck(tab, crossing.start().after_all(route[..turn]) else panic("a move was refused"))
  }
}

test "the first crossing is drawn as its plan has it" {
  tab = open_tab("/")
  expect tab.attribute(css(".piece.of-player"), "transform") == "translate(150 250)"
  expect tab.attribute(css(".piece.of-sleeper"), "transform") == "translate(650 250)"
  expect tab.attribute(css(".piece.of-table"), "transform") == "translate(350 450)"
  expect tab.attribute(css(".funnel"), "transform") == "translate(450 150)"
  expect tab.attribute(css(".bollard"), "transform") == "translate(650 350)"
}

test "the picture is described in words" {
  tab = open_tab("/")
  expect tab.attribute(css(".scene [role=img]"), "aria-label")
    == "You are at row 3 column 2. "
      + "Mr. Fenn is at row 3 column 7. The table is at row 5 column 4 and row 5 column 5. "
      + "At row 2 column 5: funnel. At row 4 column 7: bollard."
}
