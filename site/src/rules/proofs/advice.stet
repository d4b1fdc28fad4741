part of advice

proof fn a_page_is_reached(log: Logbook, turn: Size) {
  require turn < log.pages.size

  claim reached(log.pages[0], log.moves[..turn]) == log.pages[turn]
  claim is_same_crossing(log.pages[turn], log.pages[0])
  claim if is_in_order(log.pages[0]) { is_in_order(log.pages[turn]) }

  if turn > 0 {
    a_page_is_reached(log, turn - 1)
    if is_in_order(log.pages[0]) {
      a_turn_keeps_order(log.pages[turn - 1], log.moves[turn - 1], log.pages[turn])
    }
  }
}

proof fn each_page_is_reached(log: Logbook) {
  claim every turn in 0..log.pages.size {
    reached(log.pages[0], log.moves[..turn]) == log.pages[turn]
      and is_same_crossing(log.pages[turn], log.pages[0])
      and (if is_in_order(log.pages[0]) { is_in_order(log.pages[turn]) })
  } by {
    a_page_is_reached(log, turn)
  }
}

// A plan that begins as the logbook does completes the rally just when the rest of it does.
proof fn a_plan_can_be_joined(log: Logbook, turn: Int, plan: [Move]) {
  claim if 0 <= turn <= min(log.moves.size, plan.size) and log.moves[..turn] == plan[..turn] {
    completes(log.pages[0], plan) == completes(log.pages[turn], plan[turn..])
  }

  if turn > 0 { a_plan_can_be_joined(log, turn - 1, plan) }
}

// The build plays each crossing's route in just this way, and inspects its start.
pub proof fn his_first_notes_are_true(start: Start, route: [Move]) {
  require start.rally.after_all(route) is some(end) and end.stage() == :complete

  claim are_true(Notes(start.rally, route))
}
