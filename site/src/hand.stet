// The tool that's in hand, the moves that it offers, and why the last try was refused.
import ./bat
import ./game
import ./rules/grid { Heading }
import ./rules/rally { Move, Refusal }
import ./spots { Spot, squares_for }

pub table Tool | label: Str {
  step         | "Step"
  swing        | "Swing"
  wedge        | "Wedge"
}

// With no direction, any tool waits.
pub fn Tool.move(self, direction: Heading?) -> Move {
  way = direction else return :wait
  match self {
    :step => :step(way)
    :swing => :swing(way)
    :wedge => :wedge(way)
  }
}

var chosen_tool = Tool.step
pub var refusal: Refusal? = none

pub live tool = if game.rally.stage() == :on_the_bat { Tool.swing } else { @chosen_tool }

// The move that Space would make.
pub live ready_move = if @tool == :swing { Move.swing(bat.aim()) } else { Move.wait }

pub live open_moves = (Heading.all.map(way => @tool.move(way)) + [Move.wait]).filter(
  move => game.rally.refusal(move) is none
)

// A button always has a move, even if it would be refused. A square has only an open one.
pub fn move_on(spot: Spot) -> Move? {
  match spot {
    :button(way) => @tool.move(way)
    :square(square) =>
      @open_moves.first_where(move => squares_for(move, game.rally.deck.player).has(square))
  }
}

// Why a tool is no use in any direction, if it isn't.
pub fn objection_to(wanted: Tool) -> Refusal? {
  reason = game.rally.refusal(wanted.move(:n))
  if reason == :blocked { none } else { reason }
}

pub fn hold(wanted: Tool) { @chosen_tool = wanted }

pub fn note_refusal(reason: Refusal?) { @refusal = reason }
