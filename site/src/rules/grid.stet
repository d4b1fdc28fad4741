// Squares and directions. The bow is on the right, so port is up and starboard is down.
import json { Json }

pub data Square { x: Int, y: Int }

// These are in clockwise order.
pub table Heading | dx: Int | dy: Int | words: Str {
  n               | 0       | -1      | "up"
  ne              | 1       | -1      | "up and right"
  e               | 1       | 0       | "right"
  se              | 1       | 1       | "down and right"
  s               | 0       | 1       | "down"
  sw              | -1      | 1       | "down and left"
  w               | -1      | 0       | "left"
  nw              | -1      | -1      | "up and left"
}

pub Heading is Json

pub table Tilt | downhill: Heading? {
  level        | none
  port         | :n
  starboard    | :s
  bow          | :e
  stern        | :w
}

pub fn Square.toward(self, heading: Heading, squares: Int = 1) -> Square {
  Square { x: @x + heading.dx * squares, y: @y + heading.dy * squares }
}

pub fn Heading.is_diagonal(self) -> Bool { @dx != 0 and @dy != 0 }

// Turns clockwise, by eighths of a circle.
pub fn Heading.turned(self, eighths: Int) -> Heading {
  Heading.all[(Int(self) + eighths).floor_mod(8)]
}

pub fn Heading.reversed(self) -> Heading {
  claim result.dx == -@dx and result.dy == -@dy

  @turned(4)
}

// One notch nearer to `goal`, or all the way round if that's straight behind.
pub fn Heading.nudged(self, goal: Heading) -> Heading {
  match (Int(goal) - Int(self)).floor_mod(8) {
    1..=3 => @turned(1)
    5..=7 => @turned(-1)
    else => goal
  }
}
