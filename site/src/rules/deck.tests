import ./plan { read_deck }

fn in_reading_order(deck: Deck) -> List<Piece> {
  deck.pieces.sorted_by(piece => (piece.at.y, piece.at.x))
}

fn rolls_to(before: Str, downhill: Heading, after: Str) -> Bool {
  in_reading_order(read_deck(before).tilted(downhill)) == read_deck(after).pieces
}

test "a plan gives each piece its place and shape" {
  deck = read_deck("TT.P @oCP")
  expect deck.player == Square { x: 0, y: 1 }
  expect deck.pieces == [
    Piece { kind: :table, at: Square { x: 0, y: 0 }, shape: :lengthwise },
    Piece { kind: :piano, at: Square { x: 3, y: 0 }, shape: :crosswise },
    Piece { kind: :trolley, at: Square { x: 2, y: 1 } },
  ]
  expect deck.ground_at(Square { x: 1, y: 1 }) == :bollard
  expect deck.ground_at(Square { x: -1, y: 0 }) == :sea
}

test "wheels roll until they meet the rail, a fitting or the player" {
  expect rolls_to("@Z...", :e, "@...Z")
  expect rolls_to("@Z.~.", :e, "@.Z~.")
  expect rolls_to("@Z.o.", :e, "@.Zo.")
  expect rolls_to("@Z.F.", :e, "@.ZF.")
  expect rolls_to(".@..Z", :w, ".@Z..")
}

test "a wedge stops wheels from either side" {
  deck = Deck { ..read_deck("Z.....C@"), wedges: [Square { x: 3, y: 0 }] }
  expect deck.tilted(:e).pieces.map(piece => piece.at.x) == [2, 6]
  expect deck.tilted(:w).pieces.map(piece => piece.at.x) == [0, 4]
}

test "pieces pile up in the order that they stood in" {
  expect rolls_to("@CTT.Z..", :e, "@...CTTZ")
  expect rolls_to("@.C.TT.Z", :w, "@CTTZ...")
}

test "a long piece is stopped by either of its ends" {
  expect rolls_to("TT@ ... o..", :s, "..@ TT. o..")
  expect rolls_to("TT@ ... .o.", :s, "..@ TT. .o.")
  expect rolls_to("P..C P... @...", :e, "..PC ..P. @...")
}
