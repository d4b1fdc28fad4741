// The buttons that play the game.
import ../game
import ../hand { Tool }
import ../player
import ../rules/grid { Heading }
import ../rules/rally { Move }
import ../watch
import ../words
import ./arrow { Arrow }

const pad: List<Heading?> = [:nw, :n, :ne, :w, none, :e, :sw, :s, :se]

pub view Controls() {
  <section class="controls" aria-label="Controls">
    <div class="tools" role="group" aria-label="What to do">
      for tool in Tool.all {
        <button
          class.refused={hand.objection_to(tool) is not none}
          aria-pressed={hand.tool == tool}
          on.click={hand.choose(tool)}
        >
          {tool.label}
        </button>
      }
    </div>
    <div class="pad" role="group" aria-label="Which way">
      for i, way in pad key i { <PadButton way={way}/> }
    </div>
    <div class="wipes">
      <button disabled={game.log.turn == 0} on.click={player.undo()}>"Undo"</button>
      <button disabled={game.log.turn == game.log.moves.size} on.click={player.redo()}>
        "Redo"
      </button>
      <button disabled={game.log.turn == 0} on.click={player.turn_to(0)}>"Start over"</button>
    </div>
  </section>
}

view PadButton(way: Heading?) {
  live move = way.map(heading => hand.tool.move(heading)) else Move.wait
  live is_unused = hand.tool != :swing and (way?.is_diagonal() else false)

  <button
    class.unused={@is_unused}
    class.refused={game.rally.refusal(@move) is not none}
    aria-label={words.for_move(@move)}
    class.bright={@move is :swing(_) and @move == hand.ready_move}
    class.suggested={watch.next_move == @move}
    on.pointerover={hand.point_at(:button(way), event.touch)}
    on.pointermove={hand.slide_on(@move, event.touch)}
    on.click={player.pick(@move)}
  >
    if way is none { "Wait" } else { <Arrow heading={way}/> }
  </button>
}
