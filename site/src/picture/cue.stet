// The steward's mark on the deck. It's in solid blue, where the arc is dotted and a ghost dashed.
import ../rules/advice { Cue }
import ../rules/grid { Heading }
import ../rules/rally { Move }
import ../words
import ./chalk { Point, center }
import ./measures { rotation, span }

const brackets = "M-45 -22 V-45 H-22 M22 -45 H45 V-22 M45 22 V45 H22 M-22 45 H-45 V22"
const wedge = "M-28 20 H24 V-20 Z"

// These point up, from the middle of the player's square. A swing's is longer, and has two heads.
const step_arrow = "M0 -62 V-118 M-19 -98 L0 -120 L19 -98"
const swing_arrow = "M0 -66 V-168 M-19 -148 L0 -170 L19 -148 M-19 -120 L0 -142 L19 -120"

pub view CueMark(cue: Cue) {
  <g class="cue" data-cue={words.for_move(cue.move)} transform={center(cue.from).translation()}>
    <g class="rubbed"><Strokes move={cue.move}/></g>
    <g class="drawn"><Strokes move={cue.move}/></g>
  </g>
}

view Strokes(move: Move) {
  match move {
    :wait => <path d={brackets}/>
    :step(way) => <path d={step_arrow} transform={rotation(way)}/>
    :wedge(way) => <g transform={beside(way).translation()}>
      <path d={brackets}/>
      <path d={wedge}/>
    </g>
    :swing(way) => {
      <path d={brackets}/>
      <path d={swing_arrow} transform={rotation(way)}/>
    }
  }
}

fn beside(way: Heading) -> Point { Point { x: span(way.dx), y: span(way.dy) } }
