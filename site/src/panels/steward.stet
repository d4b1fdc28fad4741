// The steward gives a hint, keeps watch over the rally, and if he's pressed, shows the way.
import ../game
import ../player
import ../watch { Showing }
import ../words

pub view Steward() {
  // He speaks up unasked on the first crossing, which teaches the game.
  var is_hinting = game.index == 0

  fn toggle(kind: Showing) {
    watch.toggle(kind)
    @is_hinting = false
  }

  fn dismiss() {
    watch.end()
    @is_hinting = false
  }

  if game.rally.stage() == :complete { return }
  <section class="steward" aria-label="The steward" aria-live="polite" tabindex="-1">
    if watch.is_on {
      <Answer/>
      for kind in Showing.all {
        <button aria-pressed={watch.showing == kind} on.click={toggle(kind)}>{kind.label}</button>
      }
      <button on.click={dismiss()}>"That will be all"</button>
    }
    if @is_hinting {
      <p>"“{game.crossing.hint}”"</p>
      if not watch.is_on {
        <button on.click={toggle(:move_by_move)}>{Showing.move_by_move.label}</button>
      }
    } else {
      <button on.click={@is_hinting = true}>"Ask the steward for a hint"</button>
    }
    if not watch.is_on {
      <button on.click={watch.begin()}>"How am I doing?"</button>
    }
  </section>
}

view Answer() {
  <p class="answer">
    "“{words.for_advice(watch.advice, game.rally, game.crossing.fewest_turns())}”"
  </p>
  if watch.advice is some(:no_way(turn)) {
    <button class="bright" on.click={player.turn_to(turn)}>"Wipe back"</button>
  }
  if watch.next_move is some(move) {
    <p class="shown">"“{words.for_move(move)}, if I may suggest it.”"</p>
    <button class="bright" on.click={player.play(move)}>"Do that"</button>
  } else if watch.cue is some(cue) {
    <p class="shown">"“{words.for_cue(cue)}”"</p>
  }
}
