// The line under the picture, which says how the rally stands.
import ../game
import ../words

live status = if game.refusal is some(reason) {
  Text(words.for_refusal(reason))
} else {
  words.for_rally(game.rally)
}

pub view Status() {
  <section class="report">
    <p role="status">{@status}</p>
  </section>
}
