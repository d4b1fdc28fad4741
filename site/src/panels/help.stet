// The rules and the keys.
import widgets/dialog { Dialog }
import widgets/shortcuts
import ../keys
import ../picture/arc { Arc, Ball, Marks }
import ../picture/chalk { center }
import ../picture/figures { Figure, Player }
import ../picture/lettering { Lettering }
import ../picture/measures { half_square, span, square_size }
import ../picture/shot { point_on }
import ../rules/ball { turns_to_bat }
import ../rules/course { Course, course_of }
import ../rules/plan { read_deck }
import ../rules/rally { Rally }

const calm_deck = read_deck("@.TT.Z")
const calm = Rally { roll: [:level], returns_needed: 1, deck: calm_deck }
const serve: Course = course_of(calm, :swing(:e)) else panic("a swing has no course")

// The ring is wider than its square, so there's a margin at each side.
const margin = 12.0
const view_box = "{-margin} -45 {span(turns_to_bat + 1) + 2.0 * margin} 190"

pub view Help(on.close) {
  <Dialog class="broad" aria-label="How to play" on.close={on.close()}>
    <header>
      <h2><Lettering text="How to play"/></h2>
      <button on.click={on.close()}>"Close"</button>
    </header>
    <Diagram/>
    <div class="pages">
      <Rules/>
      <shortcuts.Sheet commands={keys.commands}/>
    </div>
  </Dialog>
}

view Rules() {
  <div class="rules">
    <p>
      <b>"Each turn "</b>
      "you step, swing, set a wedge or wait. Then the ship tilts, and everything on wheels rolls downhill until it meets something. That can be a wedge, or you."
    </p>
    <p>
      <b>"The ball "</b>
      "flies one square a turn, straight or on the slant. It needs the table under its third square, and a bat at its fifth. Mr. Fenn sends it back the way it came, to bounce again and land with you."
    </p>
    <p>
      <b>"In between, "</b>
      "it clears everything but the funnel, which stops it, and the piano. A slanting shot glances off the piano's long side, and a straight one comes straight back."
    </p>
    <p>
      <b>"To plan, "</b>
      "point at any coming tilt, and see where things will be if you stand still. Step onto a wedge to pick it up. Undo as often as you like. If you make the move that Redo would bring back, you can still redo the turns after it."
    </p>
    <p>
      <b>"The steward "</b>
      "will say how you're doing, at no cost. If he shows you the way, he marks it in blue: an arrow for a step, a double arrow for a swing, a wedge, or just four corners round you to wait. A rally with a move made while he shows you earns ☆ in place of ★."
    </p>
    <p>
      <b>"By touch, "</b>
      "a tap on a swing's direction only aims it, on its button or on the deck. Tap the direction that's already aimed to hit."
    </p>
  </div>
}

view Diagram() {
  <div
    class="diagram"
    role="img"
    aria-label="A shot that bounces on its third square, and reaches Mr. Fenn on its fifth"
  >
    <svg class="chalk" viewBox={view_box}>
      <g class="of-player" transform={center(calm_deck.player).translation()}>
        <Player facing={1}/>
      </g>
      for i, piece in calm_deck.pieces key i {
        <g class="of-{piece.kind.name}" transform={center(piece.at).translation()}>
          <Figure kind={piece.kind} shape={piece.shape} facing={-1}/>
        </g>
      }
      <Marks ahead={serve}/>
      for square in 1..=turns_to_bat {
        <path
          class="fine"
          d="M{span(square) + 6.0} {square_size + 4.0} v6 h{square_size - 12.0} v-6"
          opacity="0.5"
        />
        <text x={span(square) + half_square} y={square_size + 35.0}>"{square}"</text>
      }
    </svg>
    <svg viewBox={view_box}>
      <Arc ahead={serve}/>
      <Ball at={point_on(serve.legs[0], 1.0)}/>
    </svg>
  </div>
}
