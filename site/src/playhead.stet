// The turn that the picture has reached. It follows the logbook, and never holds up a move.
import ./game
import ./rules/incident { incident_in }
import ./sound

const turn_ms = 620.0

// It counts turns, so 2.5 is halfway through the third.
pub var at = F64(game.log.turn)

pub live turn_shown = @at.floor().to_int_clamped(0, game.log.turn)
pub live is_still = @at == F64(game.log.turn)
pub live is_celebrating = @is_still and game.rally.stage() == :complete

pub fn jump_to(turn: Int) { @at = F64(turn) }

pub fn hold_back_to(turn: Int) { @at = min(@at, F64(turn)) }

task follow_the_logbook {
  run while not @is_still

  var last_frame = await Window.next_frame()
  loop {
    now = await Window.next_frame()
    advance(now - last_frame)
    last_frame = now
  }
}

// The further behind the picture is, the faster it goes.
fn advance(elapsed_ms: F64) {
  goal = F64(game.log.turn)
  gap = (goal - @at).abs()
  is_instant = Window.matches_media("(prefers-reduced-motion: reduce)")
  stride = if is_instant { gap } else { max(1.0, gap * 4.0 - 3.0) * elapsed_ms / turn_ms }
  shown_before = @turn_shown
  @at = goal.clamp(@at - 2.0 * stride, @at + stride)
  if @turn_shown > shown_before { sound.end_of_turn(incident_in(game.log, @turn_shown)) }
}
