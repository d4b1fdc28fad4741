// The keyboard.
import widgets/shortcuts { Command }
import ./bat
import ./hand { Tool }
import ./player
import ./playhead
import ./pointing
import ./preview
import ./rules/grid { Heading }

pub type Order = arrow(Heading) | go_on | take_up(Tool) | look_further | undo | redo | start_over

pub const commands: List<Command<Order>> = [
  Command { id: :arrow(:n), label: "Step, aim or wedge, with any arrow", keys: "up" },
  Command { id: :go_on, label: "Wait, or hit what you've aimed", keys: "space" },
  Command { id: :take_up(:swing), label: "Swing", keys: "s" },
  Command { id: :take_up(:wedge), label: "Wedge", keys: "w" },
  Command { id: :take_up(:step), label: "Back to stepping", keys: "escape" },
  Command { id: :look_further, label: "Look one more tilt ahead", keys: "l" },
  Command { id: :undo, label: "Undo", keys: "z" },
  Command { id: :redo, label: "Redo", keys: "y" },
  Command { id: :start_over, label: "Start over", keys: "r" },
]

// These go without saying, so the help leaves them out.
const unlisted: List<Command<Order>> = [
  Command { id: :arrow(:e), label: "Right", keys: "right" },
  Command { id: :arrow(:s), label: "Down", keys: "down" },
  Command { id: :arrow(:w), label: "Left", keys: "left" },
  Command { id: :undo, label: "Undo", keys: "mod+z" },
  Command { id: :undo, label: "Undo", keys: "backspace" },
  Command { id: :redo, label: "Redo", keys: "mod+shift+z" },
]

var listener = shortcuts.Listener()

// Space presses a button that Tab has led to, but not one that a click has left with the focus.
var has_tabbed = false

// Tab is heard as it comes up, which is after the focus has moved.
pub fn release(event: KeyEvent) {
  if event.key == "Tab" and not (event.alt or event.ctrl or event.meta) { @has_tabbed = true }
}

pub fn forget_tab() { @has_tabbed = false }

pub fn press(event: KeyEvent) {
  pointing.note_press(:keys)
  if event.key == " " and @has_tabbed { return }

  // Once the bunting is up, a fresh press of Space is left to the button that sails on.
  if event.key == " " and not event.repeat and playhead.is_celebrating { return }
  order = @listener.press(event, commands + unlisted) else return
  forget_tab()

  // L only looks, so it can look further ahead from the move that the mouse is on.
  if order != :look_further { pointing.note_play(:keys) }

  // A key that's held down goes at the ship's pace.
  if event.repeat and not playhead.is_still { return }
  match order {
    :arrow(way) if hand.tool == :swing => bat.aim_at(bat.aim().nudged(way))
    :arrow(way) => player.play(hand.tool.move(way))
    :go_on => player.play(hand.ready_move)
    :take_up(tool) => player.choose(tool)
    :look_further => preview.look_ahead(preview.tilts_ahead % preview.tilts_shown + 1)
    :undo => player.undo()
    :redo => player.redo()
    :start_over => player.turn_to(0)
  }
}
