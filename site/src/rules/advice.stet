// What the steward has worked out about a rally, and what he can say from that at any turn.
import ./grid { Square }
import ./inspection { Start, a_turn_keeps_order, is_in_order }
import ./logbook { Logbook }
import ./rally { Move, Rally }
import ./search { Search, is_same_crossing }
import ./ways { completes, has_no_way }

part proofs/advice

pub type Advice = way(List<Move>) | no_way(last_chance: Int)

// He last looked at a rally of `moves`. The latest turn of it that had a way was `last_chance`, and
// `plan` has the moves up to that turn and then the way.
pub data Notes {
  start: Rally,
  route: List<Move>,
  moves: List<Move>,
  last_chance: Int,
  plan: List<Move>,
}

spec fn reached(start: Rally, moves: [Move]) -> Rally? {
  last = moves.last() else return start
  before = reached(start, moves[..moves.size - 1]) else return none
  before.after(last)
}

// This isn't a claim on the type, since only plain data can be passed to Wasm.
pub spec fn are_true(notes: Notes) -> Bool {
  is_in_order(notes.start)
    and completes(notes.start, notes.route)
    and completes(notes.start, notes.plan)
    and 0 <= notes.last_chance <= min(notes.moves.size, notes.plan.size)
    and notes.plan[..notes.last_chance] == notes.moves[..notes.last_chance]
    and (every turn in notes.last_chance + 1..notes.moves.size + 1 {
      if reached(notes.start, notes.moves[..turn]) is some(rally) { has_no_way(rally) }
    })
}

// At first, he knows only the crossing's own route.
pub fn Notes.new(start: Rally, route: [Move]) -> Notes {
  claim if is_in_order(start) and completes(start, route) { are_true(result) }

  Notes { start, route, moves: [], last_chance: 0, plan: route }
}

// It's none if he has yet to think about the turn that the logbook is open at.
pub fn Notes.advice_for(self, log: Logbook) -> Advice? {
  claim if are_true(self) {
    match result {
      some(:way(way)) => completes(log.now(), way)
      some(:no_way(turn)) => 0 <= turn < log.turn
        and completes(log.pages[turn], @plan[turn..])
        and (every later in turn + 1..log.turn + 1 { has_no_way(log.pages[later]) })
      none => log.pages[0] != @start or log.moves[..log.turn] != @moves
    }
  }

  proof each_page_is_reached(log)

  // Each way that he gives or speaks of is the rest of one that's known from the start.
  proof a_plan_can_be_joined(log, log.turn, @route)
  proof a_plan_can_be_joined(log, log.turn, @plan)
  proof a_plan_can_be_joined(log, @last_chance, @plan)
  if log.pages[0] != @start { return none }
  if log.turns_along(@route) == log.turn { return :way(@route[log.turn..]) }
  if log.turn < @last_chance { return none }
  if log.turns_along(@plan) == log.turn { return :way(@plan[log.turn..]) }
  if log.turns_along(@moves) == log.turn { return :no_way(@last_chance) }
  none
}

// Searches back from the last of these moves, until he finds a way or a turn that he knows about.
pub fn Notes.after_thinking(self, moves: [Move]) -> Notes {
  claim result.start == @start and result.moves == moves
  claim if are_true(self) { are_true(result) }

  log = Logbook.replayed(@start, moves, moves.size) else panic("a move was refused")
  proof each_page_is_reached(log)
  known = @cut_to(log)
  var search = Search(@start)
  for turn in reverse known.moves.size + 1..moves.size + 1 {
    invariant search.start == @start

    // No turn that he has passed over had a way.
    invariant if are_true(self) {
      every later in turn..moves.size + 1 { has_no_way(log.pages[later]) }
    }

    if search.shortest_way(log.pages[turn]) is some(way) {
      proof a_plan_can_be_joined(log, turn, moves[..turn] + way)
      return Notes { ..known, moves, last_chance: turn, plan: moves[..turn] + way }
    }
  }

  Notes { ..known, moves }
}

// What he knows about as many of this logbook's turns as he can.
fn Notes.cut_to(self, log: Logbook) -> Notes {
  claim result.start == @start and result.moves.size <= log.turn
  claim result.moves == log.moves[..result.moves.size]
  claim if are_true(self) { are_true(result) }

  (on_route, seen) = (log.turns_along(@route), log.turns_along(@moves))
  if seen >= @last_chance and seen > on_route { return Notes { ..self, moves: @moves[..seen] } }
  Notes { ..self, moves: @route[..on_route], last_chance: on_route, plan: @route }
}

// A move, and where the player will stand to make it.
pub data Cue { move: Move, from: Square }

pub fn next_swing(rally: Rally, way: [Move]) -> Cue? {
  turns = try way.find_where(move => move is :swing(_))
  then = rally.after_all(way[..turns]) else panic("a move of his way was refused")
  Cue { move: way[turns], from: then.deck.player }
}
