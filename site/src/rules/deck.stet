// The deck, what stands on it, and how that rolls when the ship tilts.
import ./grid { Heading, Square }

pub type Ground = sea | planks | bollard | funnel
pub type Kind = table | sleeper | trolley | piano

pub table Shape | width: Int | height: Int {
  single        | 1          | 1
  lengthwise    | 2          | 1
  crosswise     | 1          | 2
}

// Something on wheels. It covers `at` and `far_end()`, which are the same square if it's small.
pub data Piece { kind: Kind, at: Square, shape: Shape = :single }

pub fn Piece.far_end(self) -> Square {
  Square { x: @at.x + @shape.width - 1, y: @at.y + @shape.height - 1 }
}

pub fn Piece.covers(self, square: Square) -> Bool {
  spec offset = (square.x - @at.x, square.y - @at.y)
  claim result
    == (offset == (0, 0)
      or (offset == (1, 0) and @shape == :lengthwise)
      or (offset == (0, 1) and @shape == :crosswise))

  square == @at or square == @far_end()
}

fn Piece.rolled(self, downhill: Heading) -> Piece { Piece { ..self, at: @at.toward(downhill) } }

pub data Deck {
  ground: List<List<Ground>>,
  pieces: List<Piece>,
  player: Square,
  wedges: List<Square> = [],
}

pub fn Deck.ground_at(self, square: Square) -> Ground {
  spec is_on_plan = 0 <= square.y < @ground.size and 0 <= square.x < @ground[square.y].size
  claim if is_on_plan { result == @ground[square.y][square.x] } else { result == :sea }

  row = @ground.get(square.y) else return :sea
  row.get(square.x) else :sea
}

pub fn Deck.piece_at(self, square: Square) -> Piece? {
  @pieces.first_where(piece => piece.covers(square))
}

pub fn Deck.has_at(self, kind: Kind, square: Square) -> Bool {
  claim result == any piece in @pieces { piece.kind == kind and piece.covers(square) }

  @pieces.any(piece => piece.kind == kind and piece.covers(square))
}

// Whether a foot or a wedge can be put here.
pub fn Deck.is_open(self, square: Square) -> Bool {
  @ground_at(square) == :planks and not @pieces.any(piece => piece.covers(square))
}

fn Deck.takes_wheels(self, square: Square) -> Bool {
  @ground_at(square) == :planks and square != @player and not @wedges.has(square)
}

// Everything is on the planks, and nothing shares a square with the player or a piece.
pub spec fn is_shipshape(deck: Deck) -> Bool {
  deck.ground_at(deck.player) == :planks
    and (every wedge in deck.wedges { deck.ground_at(wedge) == :planks and wedge != deck.player })
    and (every piece in deck.pieces {
      deck.takes_wheels(piece.at) and deck.takes_wheels(piece.far_end())
    })
    and (every i, a in deck.pieces {
      every j, b in deck.pieces { i == j or not (a.covers(b.at) or a.covers(b.far_end())) }
    })
}

// Whether a rally can begin on this deck: it's shipshape, and no wedge has been set.
pub fn Deck.is_well_stowed(self) -> Bool {
  claim result == (is_shipshape(self) and @wedges.is_empty())

  for i, piece in @pieces {
    if not (@takes_wheels(piece.at) and @takes_wheels(piece.far_end())) { return false }
    for j, other in @pieces {
      if i != j and (piece.covers(other.at) or piece.covers(other.far_end())) { return false }
    }
  }

  @ground_at(@player) == :planks and @wedges.is_empty()
}

pub spec fn has_wedges_apart(deck: Deck) -> Bool {
  every i, a in deck.wedges {
    every j, b in deck.wedges { i == j or a != b }
  }
}

// The rail, a fitting, the player, a wedge, or a piece other than the one at `index`.
spec fn is_obstacle(deck: Deck, index: Int, square: Square) -> Bool {
  deck.ground_at(square) is :sea | :bollard | :funnel
    or square == deck.player
    or deck.wedges.has(square)
    or (any i, other in deck.pieces { i != index and other.covers(square) })
}

// Whether `after` is the same piece, where it was or straight downhill from there.
pub spec fn is_downhill_of(after: Piece, before: Piece, downhill: Heading) -> Bool {
  (dx, dy) = (after.at.x - before.at.x, after.at.y - before.at.y)
  after.kind == before.kind
    and after.shape == before.shape
    and dx * downhill.dy == dy * downhill.dx
    and dx * downhill.dx + dy * downhill.dy >= 0
}

// Whether a piece that went straight from one place to the other was ever on this square.
spec fn is_on_the_way(square: Square, before: Piece, after: Piece) -> Bool {
  (left, right) = (min(before.at.x, after.at.x), max(before.at.x, after.at.x))
  (top, bottom) = (min(before.at.y, after.at.y), max(before.at.y, after.at.y))
  left <= square.x < right + before.shape.width and top <= square.y < bottom + before.shape.height
}

// Whether `piece` is in the lane that `other` rolls along, and further down it.
spec fn is_ahead_of(piece: Piece, other: Piece, downhill: Heading) -> Bool {
  (dx, dy) = (piece.at.x - other.at.x, piece.at.y - other.at.y)
  shares_a_row = -piece.shape.height < dy < other.shape.height
  shares_a_column = -piece.shape.width < dx < other.shape.width
  match downhill {
    :n => shares_a_column and dy < 0
    :s => shares_a_column and dy > 0
    :w => shares_a_row and dx < 0
    :e => shares_a_row and dx > 0
    else => false
  }
}

// No piece has gone over the sea, a fitting, a wedge or the player, or got past another piece.
pub spec fn has_jumped_nothing(deck: Deck, before: [Piece], downhill: Heading) -> Bool {
  deck.pieces.size == before.size
    and (every i, piece in deck.pieces {
      every square: Square {
        if is_on_the_way(square, before[i], piece) { deck.takes_wheels(square) }
      }
    })
    and (every i, piece in deck.pieces {
      every j, other in deck.pieces {
        if is_ahead_of(before[i], before[j], downhill) { is_ahead_of(piece, other, downhill) }
      }
    })
}

pub fn Deck.can_roll(self, index: Int, downhill: Heading) -> Bool {
  require 0 <= index < @pieces.size

  spec piece = @pieces[index]
  claim result
    != (is_obstacle(self, index, piece.at.toward(downhill))
      or is_obstacle(self, index, piece.far_end().toward(downhill)))

  rolled = @pieces[index].rolled(downhill)
  for i, other in @pieces {
    if i != index and (other.covers(rolled.at) or other.covers(rolled.far_end())) { return false }
  }

  @takes_wheels(rolled.at) and @takes_wheels(rolled.far_end())
}

fn Deck.next_to_roll(self, downhill: Heading) -> Int? {
  for index in 0..@pieces.size {
    if @can_roll(index, downhill) { return index }
  }

  none
}

// More squares than a piece could roll on any deck, however large.
spec fn room_downhill(piece: Piece, downhill: Heading) -> Int {
  max(0, 2 * Size.largest() - piece.at.x * downhill.dx - piece.at.y * downhill.dy)
}

// Pieces roll a square at a time, so that none can jump over what's in its way.
pub fn Deck.tilted(take self, downhill: Heading) -> Deck {
  claim identical(result, Deck { ..self, pieces: result.pieces })
  claim result.pieces.size == @pieces.size
  claim every i, piece in result.pieces { is_downhill_of(piece, @pieces[i], downhill) }
  claim every i in 0..result.pieces.size { not result.can_roll(i, downhill) }
  claim if is_shipshape(self) { is_shipshape(result) }
  claim if is_shipshape(self) and not downhill.is_diagonal() {
    has_jumped_nothing(result, @pieces, downhill)
  }

  claim terminates

  var deck = self
  while deck.next_to_roll(downhill) is some(index) {
    decreases deck.pieces.sum(piece => room_downhill(piece, downhill))

    deck.pieces[index] = deck.pieces[index].rolled(downhill)
  }

  deck
}
