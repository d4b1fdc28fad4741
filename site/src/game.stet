// The crossing that's being played, and the move that the player is making up their mind about.
import ./rules/grid { Heading }
import ./rules/logbook { Logbook }
import ./rules/rally { Move, Refusal }
import ./rules/voyage { crossings }

const turn_ms = 620.0

pub table Tool | label: Str {
  step         | "Step"
  swing        | "Swing"
  wedge        | "Wedge"
}

pub fn Tool.move(self, way: Heading) -> Move {
  match self {
    :step => :step(way)
    :swing => :swing(way)
    :wedge => :wedge(way)
  }
}

pub var index = 0
pub var log = Logbook(crossings[@index].start())
pub var refusal: Refusal? = none
var chosen_tool = Tool.step

// The turn that the picture has reached. It follows the logbook, and never holds up a move.
pub var playhead = 0.0

pub live crossing = crossings[@index]
pub live rally = @log.now()
pub live tool = if @rally.stage() == :on_the_bat { Tool.swing } else { @chosen_tool }

pub fn play(move: Move) {
  if not @log.play(move) {
    @refusal = @rally.refusal(move)
    return
  }

  // The picture may still have been rewinding through turns that this move has replaced.
  @playhead = min(@playhead, F64(@log.turn - 1))
  settle()
}

pub fn turn_to(turn: Int) {
  @log.turn_to(turn)
  settle()
}

pub fn undo() { turn_to(@log.turn - 1) }

pub fn redo() { turn_to(@log.turn + 1) }

// Why a tool is no use in any direction, if it isn't.
pub fn objection_to(wanted: Tool) -> Refusal? {
  reason = @rally.refusal(wanted.move(:n))
  if reason == :blocked { none } else { reason }
}

pub fn choose(wanted: Tool) {
  @refusal = objection_to(wanted)
  if @refusal is none { @chosen_tool = wanted }
}

// Drops whatever was half done when the deck changed.
fn settle() {
  @chosen_tool = :step
  @refusal = none
}

task follow_the_logbook {
  run while @playhead != F64(@log.turn)

  var last_frame = await Window.next_frame()
  loop {
    now = await Window.next_frame()
    advance_playhead(now - last_frame)
    last_frame = now
  }
}

// The further behind the picture is, the faster it goes.
fn advance_playhead(elapsed_ms: F64) {
  goal = F64(@log.turn)
  gap = (goal - @playhead).abs()
  is_instant = Window.matches_media("(prefers-reduced-motion: reduce)")
  stride = if is_instant { gap } else { max(1.0, gap * 4.0 - 3.0) * elapsed_ms / turn_ms }
  @playhead = goal.clamp(@playhead - 2.0 * stride, @playhead + stride)
}
