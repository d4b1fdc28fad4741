// The picture's measures, in the units of its SVG. The deck's top left corner is at 0, 0.
import ../rules/grid { Heading }

// The figures and the marks are drawn by hand to suit this.
pub const square_size = 100.0
pub const half_square = square_size / 2.0

pub fn span(squares: Int) -> F64 { F64(squares) * square_size }

// Every deck is as long as this, as rules/voyage.tests checks.
pub const deck_length = span(8)

// The ship and the sea round it. scene.stet passes these on to the style sheets.
pub const drawing_width = 1150.0
pub const drawing_height = 750.0

// The bow sticks out about 130 further than the stern, so the ship's middle is forward of the
// deck's.
pub const middle_x = deck_length / 2.0 + 65.0

// This leaves a little more sea above the deck than below it.
pub fn middle_y(rows: Int) -> F64 { span(rows) / 2.0 - 10.0 }

// The transform that turns something that's drawn pointing up.
pub fn rotation(way: Heading) -> Text { "rotate({Int(way) * 45})" }
