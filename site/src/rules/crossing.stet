// A level of the game.
import ./plan { read_deck, read_moves, read_roll }
import ./rally { Move, Rally }

// The plan, the roll and the solution are in the notation of plan.stet.
pub data Crossing {
  name: Text,
  story: Text,
  plan: Text,
  roll: Text,
  wedges: Int = 1,
  returns: Int = 1,
  solution: Text,
  hint: Text,
  dream: Text,
  last_word: Text,
}

pub fn Crossing.start(self) -> Rally {
  Rally {
    roll: read_roll(@roll),
    returns_needed: @returns,
    deck: read_deck(@plan),
    spare_wedges: @wedges,
  }
}

pub fn Crossing.route(self) -> List<Move> { read_moves(@solution) }

pub fn Crossing.fewest_turns(self) -> Int { @route().size }

pub fn Crossing.is_completed_by(self, moves: [Move]) -> Bool {
  @start().after_all(moves) is some(end) and end.stage() == :complete
}
