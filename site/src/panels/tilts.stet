// The coming tilts, which are always on show. Pointing at one shows the deck as it will be then.
import ../game
import ../pointing { device_of }
import ../preview
import ../rules/ball { Touch }
import ./arrow { Arrow }

pub view Tilts() {
  <section class="tilts">
    <h2 id="tilts-title">"Coming tilts"</h2>
    // A finger leaves as soon as it's lifted, so what it chose stays until the next move.
    <ol
      aria-labelledby="tilts-title"
      on.pointerleave={if device_of(event.touch) == :mouse { preview.look_ahead(1) }}
    >
      for later, tilt in game.rally.coming_tilts(preview.tilts_shown) key game.rally.turn + later {
        <li
          class.looked-at={later + 1 == preview.tilts_ahead}
          style.left="{later * 10}%"
          on.pointerenter={
            if not pointing.is_resting(device_of(event.touch)) { preview.look_ahead(later + 1) }
          }
          on.pointermove={preview.look_ahead(later + 1)}
        >
          <span class="when">
            if later == 0 { "next" } else { "{later + 1}" }
          </span>
          <Arrow heading={tilt.downhill}/>
          <span class="tilt">{tilt.name}</span>
          <span class="need">
            <Need touch={preview.course?.needs(later + 1) else :nothing}/>
          </span>
        </li>
      }
    </ol>
  </section>
}

view Need(touch: Touch) {
  match touch {
    :table => <b class="of-table">"bounce"</b>
    :sleepers_bat => <b class="of-sleeper">"his bat"</b>
    :players_bat => <b class="of-player">"yours"</b>
    else => {}
  }
}
