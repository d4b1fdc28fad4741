// Every turn of one rally, for undo and redo. There's no limit to how many it keeps.
import ./rally { Move, Rally }

// The pages after `turn` have been undone. `helped` has the place in `moves` of each one that was
// made while the steward was showing the way.
pub type Logbook {
  pub readonly pages: List<Rally>,
  pub readonly moves: List<Move>,
  pub readonly turn: Int,
  pub readonly helped: List<Int>,
}
  claim 0 <= @turn <= @moves.size and @pages.size == @moves.size + 1
  claim every i, move in @moves { @pages[i].after(move) == @pages[i + 1] }
  claim every place in @helped { 0 <= place < @moves.size }

pub fn Logbook.new(take start: Rally) -> Logbook {
  claim result.pages == [start] and result.helped.is_empty()

  Logbook { pages: [start], moves: [], turn: 0, helped: [] }
}

// The logbook that has these moves, open at this turn. It's none if there's no such logbook.
pub fn Logbook.replayed(start: Rally, moves: [Move], turn: Int, helped: [Int] = []) -> Logbook? {
  claim if result is some(log) {
    log.pages[0] == start and log.moves == moves and log.turn == turn and log.helped == helped
  }

  claim every kept: Logbook {
    if kept.pages[0] == start
        and kept.moves == moves
        and kept.turn == turn
        and kept.helped == helped {
      result == kept
    }
  }

  if not (0 <= turn <= moves.size) { return none }
  if not helped.all(place => 0 <= place < moves.size) { return none }
  var log = Logbook(start)
  for done, move in moves {
    invariant log.turn == done and log.moves == moves[..done] and log.pages[0] == start
    invariant every kept: Logbook {
      if kept.pages[0] == start and kept.moves == moves { log.pages == kept.pages[..done + 1] }
    }

    if not log.play(move) { return none }
  }

  Logbook { ..log, turn, helped }
}

pub fn Logbook.now(self) -> read Rally { @pages[@turn] }

// Whether any of the first so many moves was made while the steward was showing the way.
pub fn Logbook.has_help_within(self, turns: Int) -> Bool { @helped.any(place => place < turns) }

// Returns false if the rules refuse the move. If it's the one that a redo would bring back, the
// undone turns after it are kept, and only its own help is judged afresh.
pub fn Logbook.play(edit self, move: Move, is_helped: Bool = false) -> Bool {
  claim result == ((old self).now().refusal(move) is none)
  claim if result { @turn == old @turn + 1 } else { identical(self, old self) }
  claim if result { (old self).now().after(move) == @now() }
  claim if (old @moves).get(old @turn) == move {
    result and @moves == old @moves and @pages == old @pages
  } else if result {
    @moves.size == @turn and @moves.last() == move
  }

  claim every earlier in 0..=old @turn { @pages[earlier] == (old @pages)[earlier] }
  claim every earlier in 0..=old @turn {
    @has_help_within(earlier) == (old self).has_help_within(earlier)
  }

  claim if result {
    @has_help_within(@turn) == (is_helped or (old self).has_help_within(old @turn))
  }

  // No move but this one gains or loses its help, for as long as it's kept.
  claim if result {
    every place in 0..@moves.size {
      @helped.has(place) == (if place == old @turn { is_helped } else { (old @helped).has(place) })
    }
  }

  next = @now().after(move) else return false
  turn = @turn
  if @moves.get(turn) == move {
    @helped.retain(place => place != turn)
  } else {
    @helped.retain(place => place < turn)
    @pages.truncate(turn + 1)
    @moves.truncate(turn)
    @pages.push(next)
    @moves.push(move)
  }

  if is_helped { @helped.push(turn) }
  @turn += 1
  true
}

// Turns to any page, or to the nearest that there is. Undo, redo and starting over all come here.
pub fn Logbook.turn_to(edit self, turn: Int) {
  claim identical(@pages, old @pages) and identical(@moves, old @moves)
  claim @helped == old @helped
  claim if 0 <= turn < @pages.size { @turn == turn and @now() == (old @pages)[turn] }

  @turn = turn.clamp(0, @moves.size)
}

// How many turns, from the start, were played as the route has them.
pub fn Logbook.turns_along(self, route: [Move]) -> Int {
  claim 0 <= result <= min(@turn, route.size) and @moves[..result] == route[..result]
  claim result == @turn or route.get(result) != @moves[result]

  for turn in 0..@turn {
    if route.get(turn) != @moves[turn] { return turn }
  }

  @turn
}
