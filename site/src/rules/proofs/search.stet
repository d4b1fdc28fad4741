part of search

// This covers the rally's twins, a whole number of rolls away, since they share its position.
spec fn is_out_of_time(rally: Rally, turns: Int) -> Bool {
  every twin: Rally {
    if are_alike(rally, twin) and is_in_order(twin) { takes_more_than(twin, turns) }
  }
}

spec fn is_dead_end(start: Rally, position: Position, turns: Int) -> Bool {
  every rally: Rally {
    if is_same_crossing(rally, start) and position_of(rally) == position and is_in_order(rally) {
      takes_more_than(rally, turns)
    }
  }
}

spec fn is_no_use(rally: Rally, move: Move, turns: Int) -> Bool {
  every twin: Rally {
    if are_alike(rally, twin) and is_in_order(twin) and twin.after(move) is some(next) {
      takes_more_than(next, turns - 1)
    }
  }
}

proof fn the_hopeless_are_out_of_time(rally: Rally, turns: Int) {
  claim if rally.stage() == :lost or turns < flying_time(rally) { is_out_of_time(rally, turns) }

  prove every twin: Rally {
    every moves: List<Move> {
      if is_in_order(twin) and completes(twin, moves) {
        twin.stage() != :lost and moves.size >= flying_time(twin)
      }
    }
  } by {
    the_serve_sets_the_length(twin, moves, 0)
  }
}

proof fn dawdling_is_no_use(rally: Rally, move: Move, turns: Int) {
  claim if rally.ball is :held and move is not :swing(_) and turns <= flying_time(rally) {
    is_no_use(rally, move, turns)
  }

  prove every twin: Rally {
    every moves: List<Move> {
      if is_in_order(twin)
          and twin.ball is :held
          and move is not :swing(_)
          and twin.after(move) is some(next)
          and completes(next, moves) {
        moves.size >= flying_time(twin)
      }
    }
  } by {
    if twin.after(move) is some(next) {
      a_turn_keeps_order(twin, move, next)
      the_serve_sets_the_length(next, moves, 0)
    }
  }
}

proof fn a_move_into_a_dead_end_is_no_use(rally: Rally, move: Move, next: Rally, turns: Int) {
  require rally.after(move) == next and is_out_of_time(next, turns - 1)

  claim is_no_use(rally, move, turns)

  prove every twin: Rally {
    if are_alike(rally, twin) and is_in_order(twin) and twin.after(move) is some(onward) {
      are_alike(next, onward) and is_in_order(onward)
    }
  } by {
    if twin.after(move) is some(onward) {
      twins_stay_alike(rally, twin, move, next, onward)
      a_turn_keeps_order(twin, move, onward)
    }
  }
}

proof fn no_move_is_left_out(rally: Rally, turns: Int) {
  require rally.stage() != :complete
  require every i in 0..preferred.size { is_no_use(rally, preferred[i], turns) }

  claim is_out_of_time(rally, turns)

  prove every move: Move {
    preferred.has(move) or (move is :step(way) | :wedge(way) and way.is_diagonal())
  }

  prove every move: Move { is_no_use(rally, move, turns) }
}
