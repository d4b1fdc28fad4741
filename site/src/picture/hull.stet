// Works out the lines of a ship from the shape of its deck.
import ../rules/deck { Deck }
import ../rules/grid { Heading, Square }
import ./chalk { center, corner, stroke }
import ./measures { span, square_size }

const sides = [Heading.n, Heading.e, Heading.s, Heading.w]

// A seam stops short of the corners of its square.
const seam_length = square_size - 16.0

pub fn squares_aboard(deck: Deck) -> List<Square> {
  var squares = List<Square>()
  for y, row in deck.ground {
    for x, ground in row {
      if ground != :sea { squares.push(Square { x, y }) }
    }
  }

  squares
}

fn edge(square: Square, side: Heading, length: F64) -> Text {
  (dx, dy) = (F64(side.dx) / 2.0, F64(side.dy) / 2.0)
  middle = center(square).moved(dx * square_size, dy * square_size)
  stroke(middle.moved(dy * length, -dx * length), middle.moved(-dy * length, dx * length))
}

pub fn rails(deck: Deck) -> Text {
  var path = ""
  for square in squares_aboard(deck) {
    for side in sides {
      if deck.ground_at(square.toward(side)) == :sea { path += edge(square, side, square_size) }
    }
  }

  path
}

pub fn seams(deck: Deck) -> Text {
  var path = ""
  for square in squares_aboard(deck) {
    for side in [Heading.e, Heading.s] {
      if deck.ground_at(square.toward(side)) != :sea { path += edge(square, side, seam_length) }
    }
  }

  path
}

// Each unbroken run of deck down a column, as its first square and its length.
fn runs(deck: Deck, x: Int) -> List<(Square, Int)> {
  var found = List<(Square, Int)>()
  for square in squares_aboard(deck).filter(it => it.x == x) {
    if deck.ground_at(square.toward(:n)) == :sea { found.push((square, 0)) }
    found[found.size - 1].1 += 1
  }

  found
}

// The middle line of the ship herself, who is broader than any boat alongside.
pub fn keel_y(deck: Deck) -> F64 {
  (top, rows) = runs(deck, 0).max_by(run => run.1) else panic("the ship has no stern")
  corner(top).y + span(rows) / 2.0
}

// A boat that's alongside gets a bow and a stern of its own.
pub fn bows_and_sterns(deck: Deck) -> Text {
  var path = ""
  for (top, rows) in runs(deck, deck.ground[0].size - 1) {
    (half, reach) = (span(rows) / 2.0, 70.0 + F64(rows) * 24.0)
    path += "M{corner(top.toward(:e)).pair()} q{reach * 0.62} {half * 0.14} {reach} {half} "
    path += "q{reach * -0.38} {half * 0.86} {-reach} {half} "
  }

  for (top, rows) in runs(deck, 0) {
    (beam, reach) = (span(rows), 30.0 + F64(rows) * 13.0)
    path += "M{corner(top).pair()} c{-reach} 8 {-reach} {beam - 8.0} 0 {beam} "
  }

  path
}
