// The coming tilts, which are always on show.
import ../game
import ./arrow { Arrow }

// That's as long as a shot and its return take.
const tilts_shown = 10

pub view Tilts() {
  <section class="tilts">
    <h2 id="tilts-title">"Coming tilts"</h2>
    <ol aria-labelledby="tilts-title">
      for later, tilt in game.rally.coming_tilts(tilts_shown) key game.rally.turn + later {
        <li class.next={later == 0} style.left="{later * 10}%">
          <span class="when">
            if later == 0 { "next" } else { "{later + 1}" }
          </span>
          <Arrow heading={tilt.downhill}/>
          <span class="tilt">{tilt.name}</span>
        </li>
      }
    </ol>
  </section>
}
