// Where a shot will go. All that the page shows or says of the ball's future comes from here.
import ./ball { Flight, Touch, turns_to_bat, turns_to_bounce }
import ./grid { Square }
import ./rally { Move, Rally, deck_after_tilts }

// Each leg is the flight as one turn begins.
pub data Course { legs: List<Flight> = [], ends_at_funnel: Bool = false }

// The rest of the shot that's in the air, or that the move strikes, if the player keeps still after
// that move. A missing table doesn't cut it short.
pub fn course_of(rally: Rally, move: Move) -> Course? {
  claim (result is none) == (rally.flight_with(move) is none)
  claim if result is some(course) and rally.flight_with(move) is some(first) and first.flown < 5 {
    course.legs.size > 0 and course.legs[0] == first
  }

  claim if result is some(course) and rally.flight_with(move) is some(first) {
    every i, flight in course.legs { flight.flown == first.flown + i }
  }

  // Each leg leads to the next, and only the funnel or the fifth square ends them.
  claim if result is some(course) {
    every i, flight in course.legs {
      next = flight.onward_over(deck_after_tilts(rally, move, i + 1))
      is_funnel = rally.deck.ground_at(next.at) == :funnel
      if is_funnel or next.flown == 5 {
        course.legs.size == i + 1 and course.ends_at_funnel == is_funnel
      } else {
        course.legs.get(i + 1) == next
      }
    }
  }

  var leg = try rally.flight_with(move), legs = List<Flight>()
  while leg.flown < turns_to_bat {
    invariant every i, flight in legs {
      next = flight.onward_over(deck_after_tilts(rally, move, i + 1))
      next == (legs.get(i + 1) else leg)
        and flight.flown < 5
        and rally.deck.ground_at(next.at) != :funnel
    }

    legs.push(leg)
    leg = leg.onward_over(rally.foresee(move, legs.size))
    if rally.deck.ground_at(leg.at) == :funnel { return Course { legs, ends_at_funnel: true } }
  }

  Course { legs }
}

// A square of the shot, counted from the bat, unless it's behind the ball or beyond the funnel.
pub fn Course.square(self, number: Int) -> Square? {
  @legs.first_where(leg => leg.flown + 1 == number).map(leg => leg.onward().at)
}

// The square of the cross, or of the ring once the ball has bounced.
pub fn Course.next_mark(self) -> Square? {
  if @square(turns_to_bounce) is some(bounce) { bounce } else { @square(turns_to_bat) }
}

// What the ball has to touch after so many more turns. Beyond the funnel, that's nothing.
pub fn Course.needs(self, turns: Int) -> Touch {
  if @ends_at_funnel and turns > @legs.size { :nothing } else { @legs[0].needs(turns) }
}
