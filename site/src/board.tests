// No claim says what's drawn, so these read the board back on every crossing.
import test_tabs { BrowserTab, css, wait }
import ./helpers { Silence, has_one_at, make, open_in }
import ./rules/rally { Move, Rally }
import ./rules/voyage { crossings }
import ./speaker { Speaker }

with test_tabs, Speaker = Silence {}

// The word and the arrow's turn for each letter of a roll.
table sign_for(letter: u8) -> (Str, Str?) {
  '^'  => ("port", "rotate(0)")
  '>'  => ("bow", "rotate(90)")
  'v'  => ("starboard", "rotate(180)")
  '<'  => ("stern", "rotate(270)")
  else => ("level", none)
}

fn expect_tilts(tab: BrowserTab, roll: Str, turn: Int) {
  signs = List.filled_by(10, later => sign_for(roll[(turn + later) % roll.size]))
  expect tab.texts(css(".tilt")).join(" ") == signs.map(sign => sign.0).join(" ")
  for later, sign in signs {
    expect tab.attribute(css(".tilts li:nth-child({later + 1}) path"), "transform") == sign.1
  }
}

fn expect_deck(tab: BrowserTab, rally: Rally) {
  deck = rally.deck
  expect tab.count(css(".piece")) == deck.pieces.size + deck.wedges.size + 1
  expect has_one_at(tab, ".piece.of-player", deck.player)
  for piece in deck.pieces {
    expect has_one_at(tab, ".piece.of-{piece.kind.name}", piece.at)
  }

  for wedge in deck.wedges { expect has_one_at(tab, ".piece.of-wedge", wedge) }
  if rally.ball is :flying(ball) {
    expect has_one_at(tab, ".shadow", ball.at)
  } else {
    expect tab.count(css(".shadow")) == 0
  }
}

test "the tilts and the deck are shown truly on each turn of a rally, and as each is undone" {
  set_time_limit(120s)
  index = each(0..crossings.size)
  (tab, crossing, route) =
    (open_in(index + 1, frame_rate: 2), crossings[index], crossings[index].route())
  for step in 1..=2 * route.size {
    if step <= route.size { make(tab, route[step - 1]) } else { tab.click("Undo") }
    wait(2s)
    turn = min(step, 2 * route.size - step)
    expect_tilts(tab, crossing.roll, turn)
    expect_deck(tab, crossing.start().after_all(route[..turn]) else panic("a move was refused"))
  }
}

test "pointing at any of the ten tilts puts the ghosts where waiting would leave things" {
  set_time_limit(120s)
  index = each(0..crossings.size)
  (tab, start) = (open_in(index + 1, frame_rate: 2), crossings[index].start())
  for waits in 1..=10 {
    tab.hover(css(".tilts li:nth-child({waits})"))
    later = start.after_all(List.filled(waits, Move.wait)) else panic("a wait was refused")
    var moved = 0
    for i, piece in later.deck.pieces {
      if piece == start.deck.pieces[i] { continue }
      expect has_one_at(tab, ".foreseen.of-{piece.kind.name}", piece.at)
      moved += 1
    }

    expect tab.count(css(".foreseen")) == moved
  }
}
