// Points in the picture, and lines that wander as a hand's do.
import ../rules/grid { Square }
import ./measures { half_square, span }

pub data Point { x: F64 = 0.0, y: F64 = 0.0 }

pub fn corner(square: Square) -> Point { Point { x: span(square.x), y: span(square.y) } }

pub fn center(square: Square) -> Point { corner(square).moved(half_square, half_square) }

pub fn Point.moved(self, dx: F64, dy: F64) -> Point { Point { x: @x + dx, y: @y + dy } }

pub fn Point.toward(self, goal: Point, share: F64) -> Point {
  @moved((goal.x - @x) * share, (goal.y - @y) * share)
}

pub fn Point.pair(self) -> Text { "{to_tenths(@x)} {to_tenths(@y)}" }

pub fn Point.translation(self) -> Text { "translate({@pair()})" }

fn to_tenths(number: F64) -> F64 { (number * 10.0).round() / 10.0 }

// A number from -1 to 1 that looks random, but is the same each time that it's drawn.
pub fn wobble(seed: F64) -> F64 {
  scrambled = (seed * 12.9898 + 4.1).sin() * 43758.5453
  (scrambled - scrambled.floor()) * 2.0 - 1.0
}

// Path data for one stroke of chalk.
pub fn stroke(from: Point, to: Point, sway: F64 = 3.0) -> Text {
  seed = from.x * 0.13 + from.y * 0.71 + to.x * 0.37 + to.y * 0.19
  bend = from.toward(to, 0.5).moved(wobble(seed) * sway, wobble(seed + 1.0) * sway)
  end = to.moved(wobble(seed + 2.0) * sway / 2.0, wobble(seed + 3.0) * sway / 2.0)
  "M{from.pair()} Q{bend.pair()} {end.pair()} "
}
