// Whether the player is using the mouse, and when it's on none of the moves.
import browser
import ./hand

// These are on the window, since the slate would capture each press if it heard moves too, and it
// doesn't hear the keys in a dialog.
pub fn listen() {
  window.on_pointermove(event => if not is_finger(event) { hand.wake_mouse() })
  window.on_pointerdown(event => if is_finger(event) {
    hand.rest_mouse()
  } else {
    hand.wake_mouse()
  })

  // These keys play by pressing whichever button has the focus.
  window.on_keydown(event => if event.key is " " | "Enter" { hand.rest_mouse() }, capture: true)

  // A square that's taken from under the mouse has no pointerout. The next spot hears this after.
  window.on_pointerover(event => hand.point_at(none, is_finger(event)), capture: true)
  window.on_pointerout(event => hand.point_at(none, is_finger(event)))
}

fn is_finger(event: browser.PointerEvent) -> Bool { event.pointer_type == "touch" }
