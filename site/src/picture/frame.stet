// One instant of the picture, which may be partway through a turn.
import ../rules/grid { Tilt }
import ../rules/logbook { Logbook }
import ../rules/rally { Rally }
import ./chalk { Point, center }

// `progress` runs from 0 at `before` to 1 at `after`.
pub data Frame { before: Rally, after: Rally, progress: F64 }

// The playhead counts turns, so 2.5 is halfway through the third.
pub fn frame_at(log: Logbook, playhead: F64) -> Frame {
  turn = playhead.ceil().to_int_clamped(0, log.moves.size)
  progress = (playhead - F64(turn - 1)).clamp(0.0, 1.0)
  Frame { before: log.pages[max(turn - 1, 0)], after: log.pages[turn], progress }
}

// Eases from 0 to 1 over a part of the turn.
fn Frame.eased(self, from: F64, to: F64) -> F64 {
  share = ((@progress - from) / (to - from)).clamp(0.0, 1.0)
  share * share * (3.0 - 2.0 * share)
}

pub fn Frame.player(self) -> Point {
  center(@before.deck.player).toward(center(@after.deck.player), @eased(0.0, 0.35))
}

pub fn Frame.piece(self, index: Int) -> Point {
  (from, to) = (@before.deck.pieces[index].at, @after.deck.pieces[index].at)
  center(from).toward(center(to), @eased(0.15, 0.95))
}

// Which way is downhill, as a vector no longer than 1.
pub fn Frame.lean(self) -> Point { lean_of(@before).toward(lean_of(@after), @eased(0.0, 0.7)) }

fn lean_of(rally: Rally) -> Point {
  latest = if rally.turn == 0 { Tilt.level } else { rally.tilt(later: -1) }
  downhill = latest.downhill else return Point {}
  Point { x: F64(downhill.dx), y: F64(downhill.dy) }
}

// The player faces the sleeper: 1 is to the right, and -1 to the left.
pub fn Frame.facing(self) -> Int {
  deck = @after.deck
  if deck.pieces.any(piece => piece.kind == :sleeper and piece.at.x < deck.player.x) {
    -1
  } else {
    1
  }
}
