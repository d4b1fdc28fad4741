// The shape of a shot. It has up to five legs, each of which is the flight as one turn begins.
import ../rules/ball { Flight, turns_to_bat, turns_to_bounce }
import ../rules/course { Course, course_of }
import ../rules/logbook { Logbook }
import ../rules/rally { Move }
import ./chalk { Point, center }

const dots_per_leg = 6
const funnel_radius = 29.0

// Where the figures hold their bats, from the middle of their squares.
pub const bat_reach = 22.0
pub const bat_height = 33.0

// The ball is `progress` of the way along the leg that `flight` begins.
pub data Shot {
  behind: Course,
  flight: Flight,
  ahead: Course,
  progress: F64,
  is_lost: Bool,
  is_over_sea: Bool,
}

pub fn shot_at(log: Logbook, playhead: F64, considered: Move) -> Shot? {
  turn = playhead.floor().to_int_clamped(0, log.moves.size)
  progress = playhead - F64(turn)
  ball = log.pages[turn].ball
  flight = match ball {
    :flying(flight) | :lost(flight) => flight
    :held if progress > 0.0 => try leg_in(log, turn)
    :held => return none
  }

  legs = List
    .filled_by(flight.flown, leg => turn - flight.flown + leg)
    .filter_map(past => leg_in(log, past))
  ground = log.pages[turn].deck.ground_at(flight.at)
  behind = Course { legs, ends_at_funnel: ground == :funnel }

  // While a turn plays out, the course allows for the move that was made in it.
  move = if playhead == F64(log.turn) { considered } else { log.moves.get(turn) else Move.wait }
  ahead = course_of(log.pages[turn], move) else Course {}
  Shot { behind, flight, ahead, progress, is_lost: ball is :lost(_), is_over_sea: ground == :sea }
}

// A lost ball lies where it fell.
pub fn Shot.ball(self) -> Point {
  if @is_lost { shadow_on(@flight, @progress) } else { point_along(@ahead, 0, @progress) }
}

// Whether the ball is over or bound for a square that's off the deck, and no lower than its top
// row. Only then can the pointer be near the top of the picture.
pub fn Shot.is_leaving_at_the_top(self, columns: Int) -> Bool {
  at = if @progress > 0.0 { @flight.onward().at } else { @flight.at }
  at.y < 0 or (at.y == 0 and not (0 <= at.x < columns))
}

fn leg_in(log: Logbook, turn: Int) -> Flight? {
  log.pages[turn].flight_with(try log.moves.get(turn))
}

pub fn shadow_on(leg: Flight, progress: F64) -> Point {
  center(leg.at).toward(center(leg.onward().at), progress)
}

// The ball goes in two hops: from a bat down to the table, and from the table up to a bat.
pub fn point_on(leg: Flight, progress: F64) -> Point {
  past_bounce = F64(leg.flown - turns_to_bounce) + progress
  hop_length = F64(if past_bounce < 0.0 { turns_to_bounce } else { turns_to_bat - turns_to_bounce })
  share = past_bounce / hop_length
  hump = share.abs() * (1.0 - share.abs()) * hop_length * 84.0

  // An arc straight up or down the picture would look like a line, so it bows to one side.
  sideways = if leg.heading.dx == 0 { hump * 0.8 } else { F64(-leg.heading.dx) * share * bat_reach }
  shadow_on(leg, progress).moved(sideways, -hump - share.abs() * bat_height)
}

// On a leg that ends at the funnel, the ball comes down against the funnel's near side.
fn point_along(course: Course, index: Int, progress: F64) -> Point {
  leg = course.legs[index]
  free = point_on(leg, progress)
  if not course.ends_at_funnel or index + 1 < course.legs.size { return free }
  side = center(leg.onward().at).moved(F64(-leg.heading.dx) * funnel_radius, -12.0)
  (above, share) = (point_on(leg, 1.0), progress * progress)
  free.moved((side.x - above.x) * share, (side.y - above.y) * share)
}

// Path data in which each dot is a line of no length.
pub fn dots(course: Course) -> Text {
  var path = ""
  for leg in 0..course.legs.size {
    for dot in 1..=dots_per_leg {
      path += "M{point_along(course, leg, F64(dot) / F64(dots_per_leg)).pair()} h0 "
    }
  }

  path
}
