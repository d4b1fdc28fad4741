// The buttons that play the game.
import ../game
import ../hand { Tool }
import ../player
import ../pointing { device_of }
import ../rules/grid { Heading }
import ../watch
import ../words
import ./arrow { Arrow }

const pad: List<Heading?> = [:nw, :n, :ne, :w, none, :e, :sw, :s, :se]

pub view Controls() {
  <section class="controls" aria-label="Controls">
    <div class="tools" role="group" aria-label="What to do">
      for tool in Tool.all {
        <button
          class.refused={hand.objection_to(tool) is not none}
          aria-pressed={hand.tool == tool}
          on.click={player.choose(tool)}
        >
          {tool.label}
        </button>
      }
    </div>
    <div class="pad" role="group" aria-label="Which way">
      for i, way in pad key i { <PadButton way={way}/> }
    </div>
    <div class="wipes">
      <button disabled={game.log.turn == 0} on.click={player.undo()}>"Undo"</button>
      <button disabled={game.log.turn == game.log.moves.size} on.click={player.redo()}>
        "Redo"
      </button>
      <button disabled={game.log.turn == 0} on.click={player.turn_to(0)}>"Start over"</button>
    </div>
  </section>
}

view PadButton(way: Heading?) {
  live move = hand.tool.move(way)
  live is_unused = hand.tool != :swing and (way?.is_diagonal() else false)

  <button
    class.unused={@is_unused}
    class.refused={game.rally.refusal(@move) is not none}
    aria-label={words.for_move(@move)}
    class.bright={@move is :swing(_) and @move == hand.ready_move}
    class.suggested={watch.next_move == @move}
    on.pointerover={pointing.note_arrival(device_of(event.touch), :button(way))}
    on.pointermove={pointing.note_slide(device_of(event.touch), :button(way))}
    on.click={player.pick(@move)}
  >
    if way is none { "Wait" } else { <Arrow heading={way}/> }
  </button>
}
