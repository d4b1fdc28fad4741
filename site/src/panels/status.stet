// The line under the picture, which says how the rally stands.
import ../game
import ../hand
import ../player
import ../playhead
import ../pointing
import ../preview
import ../rules/voyage { crossings }
import ../words

pub view Status(on.open_chart) {
  <section class="report">
    <p role="status">
      if game.rally.stage() == :complete {
        <span class="of-player">{words.for_rally(game.rally)}</span>
        " {words.for_par(game.rally.turn, game.crossing.fewest_turns())}"
      } else if hand.refusal is some(reason) {
        <span class="of-trolley">{words.for_refusal(reason)}</span>
      } else if hand.tool == :wedge {
        "Choose a square beside you for the wedge."
      } else if hand.tool == :swing and pointing.last_pressed == :finger {
        if game.rally.stage() == :on_the_bat { "It's back on your bat. " }
        "Tap a direction to aim. Tap the one that's aimed to hit."
      } else if hand.tool == :swing and game.rally.stage() == :serving {
        "Choose which way to hit. With the keys, the arrows aim and Space swings."
      } else {
        {words.for_rally(game.rally, considered: preview.move)}
      }
    </p>
    // These take the focus only once the finish has been seen, so a key too many can't skip it.
    if game.rally.stage() == :complete {
      if game.index + 1 < crossings.size {
        <button
          class="bright"
          autofocus={playhead.is_celebrating}
          on.click={player.sail_to(game.index + 1)}
        >
          "Sail on"
        </button>
      } else {
        <p>"The anchor rattles down, and the voyage is over."</p>
        <button class="bright" autofocus={playhead.is_celebrating} on.click={on.open_chart()}>
          "Look back at the chart"
        </button>
      }
    }
  </section>
}
