// The move that the ghosts and the arc are drawn for, and how far ahead the ghosts look.
import ./game
import ./hand
import ./pointing
import ./rules/course { course_of }

// That's as long as a shot and its return take.
pub const tilts_shown = 10

pub var tilts_ahead: Size = 1

pub live move = pointing.pointed_move else hand.ready_move
pub live deck = game.rally.foresee(@move, @tilts_ahead)
pub live course = course_of(game.rally, @move)

pub fn look_ahead(tilts: Size) { @tilts_ahead = tilts }
