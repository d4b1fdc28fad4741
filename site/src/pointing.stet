// What the mouse or a finger is on. Other files only report events, and this one says what counts.
import browser
import ./bat
import ./hand
import ./rules/rally { Move }
import ./spots { Spot }

// A pen acts as a mouse.
pub type Device = mouse | finger | keys

// A view passes just `event.touch`, since filling in a whole event would make the browser lay out
// the page on every move of the mouse.
pub fn device_of(is_touch: Bool) -> Device {
  if is_touch { :finger } else { :mouse }
}

// The window's own events are of another type, which has no `touch`.
fn device_on_window(event: browser.PointerEvent) -> Device {
  device_of(event.pointer_type == "touch")
}

data Pointers {
  // The mouse is in play from when it moves or clicks, until a key or a finger plays.
  in_play: Device = :keys,
  mouse_spot: Spot? = none,

  // A finger points only at what it has slid on, and only until it's lifted.
  finger_spot: Spot? = none,
}

var pointers = Pointers {}

// What last pressed on the slate. It's noted on the way down, since not every browser's click says
// what made it. It needn't be what's in play, since the mouse may have moved since a tap.
pub var last_pressed = Device.keys

// The mouse points at no move that would be refused, though a finger does.
pub live pointed_move = match @pointers {
  Pointers { in_play: :mouse, mouse_spot: some(spot), .. } => open_move_on(spot)
  Pointers { finger_spot: some(spot), .. } => hand.move_on(spot)
  else => none
}

fn open_move_on(spot: Spot) -> Move? {
  move = try hand.move_on(spot)
  if hand.open_moves.has(move) { move } else { none }
}

// Every change to the pointers comes here, so that the bat is aimed at any swing that comes under
// the mouse, and stays that way when the mouse leaves.
fn change_to(next: Pointers) {
  if next != @pointers { @pointers = next }
  if @pointed_move is some(:swing(way)) { bat.aim_at(way) }
}

// These are on the window, since the slate would capture each press if it heard moves too, and it
// doesn't hear the keys in a dialog.
pub fn listen() {
  window.on_pointermove(event => if device_on_window(event) == :mouse { note_play(:mouse) })
  window.on_pointerdown(event => note_play(device_on_window(event)))

  // These keys play by pressing whichever button has the focus.
  window.on_keydown(event => if event.key is " " | "Enter" { note_play(:keys) }, capture: true)

  // A square that's taken from under the mouse has no pointerout. The next spot hears this after.
  window.on_pointerover(event => note_arrival(device_on_window(event), none), capture: true)
  window.on_pointerout(event => note_arrival(device_on_window(event), none))
}

pub fn note_press(device: Device) { @last_pressed = device }

pub fn note_play(device: Device) { change_to(Pointers { ..@pointers, in_play: device }) }

// The device has come onto a spot, or onto none.
pub fn note_arrival(device: Device, spot: Spot?) {
  change_to(
    if device == :finger {
      Pointers { ..@pointers, finger_spot: none }
    } else {
      Pointers { ..@pointers, mouse_spot: spot }
    }
  )
}

// A finger that slips as it taps mustn't aim, or that same tap would hit.
pub fn note_slide(device: Device, spot: Spot) {
  if device == :finger and hand.move_on(spot) is not some(:swing(_)) {
    change_to(Pointers { ..@pointers, finger_spot: spot })
  }
}

// The spots have other moves on them now. The mouse takes up its new one, but a finger doesn't.
pub fn note_new_moves() { change_to(Pointers { ..@pointers, finger_spot: none }) }

// What slides under a resting mouse isn't pointed at.
pub fn is_resting(device: Device) -> Bool { device == :mouse and @pointers.in_play != :mouse }
