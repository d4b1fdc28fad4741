// What the steward has worked out about a rally, and what he can say from that at any turn.
import ./grid { Square }
import ./logbook { Logbook }
import ./rally { Move, Rally }
import ./search { Search }

pub type Advice = way(List<Move>) | no_way(last_chance: Int)

// He last looked at a rally of `moves`. The latest turn of it that had a way was `last_chance`, and
// `plan` has the moves up to that turn and then the way.
pub data Notes {
  start: Rally,
  route: List<Move>,
  moves: List<Move>,
  last_chance: Int,
  plan: List<Move>,
}

// At first, he knows only the crossing's own route.
pub fn Notes.new(start: Rally, route: [Move]) -> Notes {
  Notes { start, route, moves: [], last_chance: 0, plan: route }
}

// It's none if he has yet to think about the turn that the logbook is open at.
pub fn Notes.advice_for(self, log: Logbook) -> Advice? {
  if log.pages[0] != @start { return none }
  if log.turns_along(@route) == log.turn { return :way(@route[log.turn..]) }
  if log.turn < @last_chance { return none }
  if log.turns_along(@plan) == log.turn { return :way(@plan[log.turn..]) }
  if log.turns_along(@moves) == log.turn { return :no_way(@last_chance) }
  none
}

// Searches back from the last of these moves, until he finds a way or a turn that he knows about.
pub fn Notes.after_thinking(self, moves: [Move]) -> Notes {
  log = Logbook.replayed(@start, moves, moves.size) else panic("a move was refused")
  known = @cut_to(log)
  var search = Search()
  for turn in reverse known.moves.size + 1..moves.size + 1 {
    if search.shortest_way(log.pages[turn]) is some(way) {
      return Notes { ..known, moves, last_chance: turn, plan: moves[..turn] + way }
    }
  }

  Notes { ..known, moves }
}

// What he knows about as many of this logbook's turns as he can.
fn Notes.cut_to(self, log: Logbook) -> Notes {
  (on_route, seen) = (log.turns_along(@route), log.turns_along(@moves))
  if seen >= @last_chance and seen > on_route { return Notes { ..self, moves: @moves[..seen] } }
  Notes { ..self, moves: @route[..on_route], last_chance: on_route, plan: @route }
}

// A move, and where the player will stand to make it.
pub data Cue { move: Move, from: Square }

pub fn next_swing(rally: Rally, way: [Move]) -> Cue? {
  turns = try way.find_where(move => move is :swing(_))
  then = rally.after_all(way[..turns]) else panic("a move of his way was refused")
  Cue { move: way[turns], from: then.deck.player }
}
