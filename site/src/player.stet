// What the player can do to the rally. The buttons, the deck and the keys all come here, so that
// the hand, the bat, the picture and the sound keep in step with it.
import storage
import ./bat
import ./game { Outcome }
import ./hand { Tool }
import ./playhead
import ./pointing
import ./preview
import ./rallies
import ./rules/rally { Move }
import ./sound
import ./watch

pub fn choose(wanted: Tool) {
  objection = hand.objection_to(wanted)
  take_up(if objection is none { wanted } else { hand.tool })
  hand.note_refusal(objection)
}

// A click or a tap on a move. A finger can't hover, so it aims a swing with a tap.
pub fn pick(move: Move) {
  // `old` can't go back over a call that reads a var, so this asks the grip for its aim.
  claim if old pointing.last_pressed == :finger
      and move is :swing(way)
      and way != (old bat.grip).aim(old game.log) {
    bat.grip.aim(game.log) == way and identical(game.log, old game.log)
  }

  if pointing.last_pressed == :finger and move is :swing(way) and way != bat.aim() {
    bat.aim_at(way)
    hand.note_refusal(none)
  } else {
    play(move)
  }
}

pub fn play(move: Move) {
  outcome = game.play(move, watch.showing is not none)
  follow(outcome)
  if outcome is :moved(_) { sound.start_of_turn(move) }
}

pub fn turn_to(turn: Int) { follow(game.turn_to(turn)) }

pub fn undo() {
  claim game.catch_up returned true
    or (game.log.turn == max(old game.log.turn - 1, 0) and game.log.pages == old game.log.pages)

  turn_to(game.log.turn - 1)
}

pub fn redo() {
  claim game.catch_up returned true
    or (game.log.turn == min(old game.log.turn + 1, game.log.moves.size)
      and game.log.pages == old game.log.pages)

  turn_to(game.log.turn + 1)
}

pub fn sail_to(destination: Int) {
  watch.end()
  game.sail_to(destination)
  follow(:opened)
}

live other_tabs = storage.watch(rallies.key_prefix, on.outside_change: {
  if game.catch_up() { follow(:opened) }
})

// Brings the hand, the bat and the picture into line with what has become of the rally.
fn follow(outcome: Outcome) {
  claim identical(game.log, old game.log)

  match outcome {
    :opened => {
      bat.note_new_rally()
      playhead.jump_to(game.log.turn)
    }
    :moved(move) => {
      bat.note_move(move)

      // The picture may still have been rewinding through turns that this move has replaced.
      playhead.hold_back_to(game.log.turn - 1)
    }
    :turned => bat.note_new_turn()
    :stayed => {}
    :refused(move) => {
      hand.note_refusal(game.rally.refusal(move))
      return
    }
  }

  take_up(:step)
}

// Drops whatever was half done.
fn take_up(tool: Tool) {
  hand.hold(tool)
  hand.note_refusal(none)
  preview.look_ahead(1)
  pointing.note_new_moves()
}
