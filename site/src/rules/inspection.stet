// Some laws need a shipshape deck, or a shot that hasn't passed its fifth square. Play always has
// both.
import ./course { Course, course_of }
import ./deck { has_wedges_apart, is_shipshape }
import ./laws
import ./logbook { Logbook }
import ./rally { Move, Rally }
import ./voyage { crossings }

pub spec fn is_in_order(rally: Rally) -> Bool {
  is_shipshape(rally.deck)
    and has_wedges_apart(rally.deck)
    and rally.spare_wedges >= 0
    and rally.returns >= 0
    and (if rally.ball is :flying(flight) { 0 <= flight.flown <= 4 })
}

// A rally that has passed inspection.
pub type Start { pub readonly rally: Rally }
  claim is_in_order(@rally)

fn inspect(rally: Rally) -> Start? {
  claim if result is some(start) { start.rally == rally }

  if not rally.deck.is_well_stowed() { return none }
  if rally.spare_wedges < 0 or rally.stage() != :serving { return none }
  Start { rally }
}

// The page begins each crossing from here. The build works these out, and stops at a bad one.
pub const starts: List<Start> =
  crossings.map(crossing => inspect(crossing.start()) else panic("a crossing isn't shipshape"))

pub proof fn play_stays_in_order(start: Start, log: Logbook, turn: Size) {
  require log.pages[0] == start.rally and turn < log.pages.size

  claim is_in_order(log.pages[turn])

  if turn > 0 {
    play_stays_in_order(start, log, turn - 1)
    a_turn_keeps_order(log.pages[turn - 1], log.moves[turn - 1], log.pages[turn])
  }
}

pub proof fn a_turn_keeps_order(rally: Rally, move: Move, next: Rally) {
  require is_in_order(rally) and rally.after(move) == next

  claim is_in_order(next)

  laws.no_harm_is_done(rally, move, next)
  laws.wedges_stay_apart(rally, move, next)
}

// Wherever play has got to, the ball follows the course that's shown, with nothing more assumed.
pub proof fn every_arc_in_play_comes_true(
  start: Start,
  log: Logbook,
  move: Move,
  shown: Course,
  turns: [Rally],
  waits: Size,
) {
  require log.pages[0] == start.rally and course_of(log.now(), move) == shown
  require laws.is_move_then_stillness(log.now(), move, turns)
    and waits < turns.size <= Size.max_items()
  require every i in 0..waits { turns[i].ball is :flying(flight) and flight.flown > 0 }

  claim waits < shown.legs.size and laws.ball_square(turns[waits]) == shown.legs[waits].onward().at

  // The cross and the ring are put on the squares numbered 3 and 5.
  spec behind = if log.now().ball is :flying(flight) { flight.flown } else { 0 }
  claim shown.square(behind + waits + 1) == laws.ball_square(turns[waits])

  play_stays_in_order(start, log, log.turn)
  laws.the_ball_follows_the_course_shown(log.now(), move, shown, turns, waits)
}
