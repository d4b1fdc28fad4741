// The chart of the voyage, from which any crossing can be chosen.
import widgets/dialog { Dialog }
import ../game
import ../picture/lettering { Lettering }
import ../player
import ../progress
import ../rules/crossing { Crossing }
import ../rules/voyage { crossings }

// A village, a lighthouse, a palm, two peaks, a bell buoy, a whale and a windmill.
const landmarks: List<Text> = [
  "M12 58 Q50 38 88 58 M32 50 V33 l10 -10 l10 10 V48 M52 37 h14 l5 6 V51 M42 48 v-8",
  "M18 58 Q50 40 82 58 M41 49 L45 20 h10 L59 49 M44 31 h12 M43 40 h14 M45 20 v-7 l5 -5 l5 5 v7 M62 14 l12 -4 M38 14 l-12 -4",
  "M16 58 Q50 42 84 58 M46 50 Q46 32 54 20 q-14 -8 -22 4 M54 20 q14 -6 19 7 M54 20 q-4 -13 -15 -11 M54 20 q6 -12 17 -9",
  "M12 58 L38 18 L53 42 L63 30 L88 58 M30 31 l7 4 l4 -5 l6 3",
  "M34 56 h32 l-4 -8 h-24 z M41 48 L48 18 h7 L59 48 M46 38 q5 -14 9 0 z M52 18 v-7 M64 22 q5 5 2 12 M37 21 q-5 5 -3 11",
  "M16 57 C14 26 58 32 66 52 Q76 50 75 38 l-7 -6 M75 38 l9 -4 M27 48 h1 M35 30 q0 -16 -10 -14 M35 30 q2 -18 12 -14",
  "M14 58 Q50 42 86 58 M41 50 L45 29 M59 50 L55 29 M36 9 L64 37 M64 9 L36 37 M50 50 v-7",
]

live completed = crossings.count(it => progress.best_turns(it) is not none)

pub view Chart(on.close) {
  <Dialog class="broad" aria-label="Chart" on.close={on.close()}>
    <header>
      <h2><Lettering text="Voyage of the Dormouse"/></h2>
      <button on.click={on.close()}>"Close"</button>
    </header>
    <ol>
      for index, stop in crossings key index {
        <li>
          <button
            aria-current={if index == game.index { "step" } else { "false" }}
            autofocus={index == game.index}
            on.click={
              if index != game.index { player.sail_to(index) }
              on.close()
            }
          >
            <Landfall index={index} stop={stop}/>
          </button>
        </li>
      }
    </ol>
    <p class="legend">
      "{@completed} of {crossings.size} rallies complete. ★ marks one that can't be done in fewer turns, and ☆ one as short with a move made while the steward showed the way."
    </p>
  </Dialog>
}

view Landfall(index: Int, stop: Crossing) {
  live best = progress.best_turns(stop)

  <svg class="chalk" class.of-table={@best is not none} viewBox="0 0 100 70" aria-hidden="true">
    <path d={landmarks[index % landmarks.size]}/>
    <path class="of-sea fine" d="M8 64 q7 5 14 0 t14 0 t14 0 t14 0 t14 0 t14 0"/>
  </svg>
  if index + 1 < crossings.size {
    <svg class="hop" viewBox="0 0 60 30" aria-hidden="true"><path d="M3 27 Q30 -15 57 27"/></svg>
  }
  <span class="name">"{index + 1}. {stop.name}"</span>
  <span class="best">
    if @best is some(best) {
      if progress.star(stop) is some(star) { "{star.sign} {best} turns" } else { "{best} turns" }
    }
  </span>
}
