// The move that the player is making up their mind about.
import ./bat
import ./game
import ./rules/course { course_of }
import ./rules/grid { Heading }
import ./rules/rally { Move, Refusal }
import ./spots { Spot }

// That's as long as a shot and its return take.
pub const tilts_shown = 10

pub table Tool | label: Str {
  step         | "Step"
  swing        | "Swing"
  wedge        | "Wedge"
}

pub fn Tool.move(self, way: Heading) -> Move {
  match self {
    :step => :step(way)
    :swing => :swing(way)
    :wedge => :wedge(way)
  }
}

pub var refusal: Refusal? = none
var chosen_tool = Tool.step

// Where the mouse is. That counts from when it moves or clicks, until a key or a finger plays.
var mouse_spot: Spot? = none
pub var is_by_mouse = false

// What a finger has slid onto, until it's lifted.
var touched_move: Move? = none

// Whether the last press was a finger's. It's noted on the way down, since not every browser's
// click says what made it.
pub var is_by_touch = false

// How many of the coming tilts the ghosts on deck look through.
pub var tilts_ahead: Size = 1

pub live tool = if game.rally.stage() == :on_the_bat { Tool.swing } else { @chosen_tool }

live pointed_move = if @is_by_mouse and @mouse_spot is some(spot) {
  @open_moves.first_where(move => spot.is_on(move, game.rally.deck.player))
} else {
  @touched_move
}

// The move that Space would make. The picture is drawn for it, unless another is pointed at.
pub live ready_move = if @tool == :swing { Move.swing(bat.aim()) } else { Move.wait }
pub live considered = @pointed_move else @ready_move
pub live foreseen = game.rally.foresee(@considered, @tilts_ahead)
pub live course_ahead = course_of(game.rally, @considered)

pub live open_moves = (Heading.all.map(way => @tool.move(way)) + [Move.wait]).filter(
  move => game.rally.refusal(move) is none
)

// The bat stays aimed at a swing that has been under the mouse.
fn aim_at_the_mouse() {
  if @pointed_move is some(:swing(way)) { bat.aim_at(way) }
}

pub fn point_at(spot: Spot?, is_finger: Bool) {
  if is_finger { @touched_move = none } else { @mouse_spot = spot }
  aim_at_the_mouse()
}

// A finger that slips as it taps mustn't aim, or that same tap would hit.
pub fn slide_on(move: Move, is_finger: Bool) {
  if is_finger and move is not :swing(_) { @touched_move = move }
}

pub fn wake_mouse() {
  @is_by_mouse = true
  aim_at_the_mouse()
}

pub fn rest_mouse() { @is_by_mouse = false }

pub fn note_press(is_finger: Bool) { @is_by_touch = is_finger }

pub fn look_ahead(tilts: Size) { @tilts_ahead = tilts }

pub fn note_refused(move: Move) { @refusal = game.rally.refusal(move) }

pub fn forget_refusal() { @refusal = none }

// Why a tool is no use in any direction, if it isn't.
pub fn objection_to(wanted: Tool) -> Refusal? {
  reason = game.rally.refusal(wanted.move(:n))
  if reason == :blocked { none } else { reason }
}

pub fn choose(wanted: Tool) {
  @refusal = objection_to(wanted)
  if @refusal is none { @chosen_tool = wanted }
  @touched_move = none
  @tilts_ahead = 1
  aim_at_the_mouse()
}

// Drops whatever was half done when the deck changed.
pub fn settle() {
  claim identical(game.log, old game.log)

  @chosen_tool = :step
  @touched_move = none
  @tilts_ahead = 1
  @refusal = none
  aim_at_the_mouse()
}
