// The crossing that's being played, and the move that the player is making up their mind about.
import ./rules/grid { Heading }
import ./rules/logbook { Logbook }
import ./rules/rally { Move, Refusal }
import ./rules/voyage { crossings }

pub table Tool | label: Str {
  step         | "Step"
  swing        | "Swing"
  wedge        | "Wedge"
}

pub fn Tool.move(self, way: Heading) -> Move {
  match self {
    :step => :step(way)
    :swing => :swing(way)
    :wedge => :wedge(way)
  }
}

pub var index = 0
pub var log = Logbook(crossings[@index].start())
pub var refusal: Refusal? = none
var chosen_tool = Tool.step

pub live crossing = crossings[@index]
pub live rally = @log.now()
pub live tool = if @rally.stage() == :on_the_bat { Tool.swing } else { @chosen_tool }

pub fn play(move: Move) {
  if @log.play(move) { settle() } else { @refusal = @rally.refusal(move) }
}

pub fn turn_to(turn: Int) {
  @log.turn_to(turn)
  settle()
}

pub fn undo() { turn_to(@log.turn - 1) }

pub fn redo() { turn_to(@log.turn + 1) }

// Why a tool is no use in any direction, if it isn't.
pub fn objection_to(wanted: Tool) -> Refusal? {
  reason = @rally.refusal(wanted.move(:n))
  if reason == :blocked { none } else { reason }
}

pub fn choose(wanted: Tool) {
  @refusal = objection_to(wanted)
  if @refusal is none { @chosen_tool = wanted }
}

// Drops whatever was half done when the deck changed.
fn settle() {
  @chosen_tool = :step
  @refusal = none
}
