// The places that a move can be clicked on. They stay put, while the move that's on each changes.
import ./rules/ball { turns_to_bat }
import ./rules/grid { Heading, Square }
import ./rules/rally { Move }

// The button in the middle of the pad has no direction.
pub type Spot = button(Heading?) | square(Square)

// The squares on which a click makes this move. A swing's are in a line, even if its course bends.
pub fn squares_for(move: Move, player: Square) -> List<Square> {
  match move {
    :wait => [player]
    :step(way) | :wedge(way) => [player.toward(way)]
    :swing(way) => List.filled_by(turns_to_bat, i => player.toward(way, squares: i + 1))
  }
}
