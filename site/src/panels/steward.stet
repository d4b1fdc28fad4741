// The steward gives a hint, and if he's pressed, every move of a shortest rally.
import ../game
import ../words

type Help = silent | hinting | leading

pub view Steward() {
  // He speaks up unasked on the first crossing, which teaches the game.
  var help = if game.index == 0 { Help.hinting } else { Help.silent }

  if game.rally.stage() == :complete { return }
  <section class="steward" aria-label="The steward" aria-live="polite" tabindex="-1">
    match @help {
      :silent => <button on.click={@help = :hinting}>"Ask the steward for a hint"</button>
      :hinting => {
        <p>"“{game.crossing.hint}”"</p>
        <button on.click={@help = :leading}>"Show me, move by move"</button>
      }
      :leading => {
        <NextMove/>
        <button on.click={@help = :silent}>"That will be all"</button>
      }
    }
  </section>
}

view NextMove() {
  live route = game.crossing.route()
  live followed = game.log.turns_along(@route)

  if @followed < game.log.turn {
    <p>"“I'd have gone another way on turn {@followed + 1}.”"</p>
    <button class="bright" on.click={game.turn_to(@followed)}>"Wipe back"</button>
  } else if @route.get(@followed) is some(move) {
    <p>"“{words.for_move(move)}, if I may suggest it.”"</p>
    <button class="bright" on.click={game.play(move)}>"Do that"</button>
  }
}
