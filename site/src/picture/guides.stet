// Faint marks that help with the next move: where things will roll to, and where to click.
import ../pointing { device_of }
import ../rules/ball { turns_to_bounce }
import ../rules/course { course_of }
import ../rules/deck { Deck }
import ../rules/grid { Heading }
import ../rules/rally { Move, Rally }
import ../spots { squares_for }
import ../words
import ./chalk { center, corner }
import ./figures { Figure, Wedge }
import ./measures { half_square, rotation, span, square_size }

// How far a ghost's outline is inside its squares.
const ghost_inset = 4.0

pub view Ghosts(deck: Deck, foreseen: Deck, facing: Int) {
  for i, piece in foreseen.pieces key i {
    if piece == deck.pieces.get(i) { continue }
    <g class="foreseen of-{piece.kind.name}" transform={center(piece.at).translation()}>
      <rect
        x={ghost_inset - half_square}
        y={ghost_inset - half_square}
        width={span(piece.shape.width) - 2.0 * ghost_inset}
        height={span(piece.shape.height) - 2.0 * ghost_inset}
        rx="14"
      />
      <g class="likeness"><Figure kind={piece.kind} shape={piece.shape} facing={facing}/></g>
    </g>
  }
}

pub view Target(move: Move, rally: Rally, ...g) {
  <g class="target" role="presentation" data-move={words.for_move(move)} ...>
    // A square's element never moves to another, so the mouse can't change squares unannounced.
    for square in squares_for(move, rally.deck.player) key (square.x, square.y) {
      <rect
        transform={corner(square).translation()}
        width={square_size}
        height={square_size}
        on.pointerover={pointing.note_arrival(device_of(event.touch), :square(square))}
        on.pointermove={pointing.note_slide(device_of(event.touch), :square(square))}
      />
    }
    <Sign move={move} rally={rally}/>
  </g>
}

fn bounces_straight_ahead(rally: Rally, way: Heading) -> Bool {
  bounce = course_of(rally, :swing(way))?.square(turns_to_bounce)
  bounce == rally.deck.player.toward(way, squares: turns_to_bounce)
}

// A swing's sign is a cross at its bounce. If the piano or the funnel keeps the ball from bouncing
// straight ahead, where a click would make that swing, it gets an arrowhead as a step does.
view Sign(move: Move, rally: Rally) {
  player = rally.deck.player

  match move {
    :wait => {}
    :swing(way) if bounces_straight_ahead(rally, way) => <path
      d="M-11 -11 L11 11 M11 -11 L-11 11"
      transform={center(player.toward(way, squares: turns_to_bounce)).translation()}
    />
    :step(way) | :swing(way) => <path
      d="M-11 24 L0 12 L11 24"
      transform="{center(player.toward(way)).translation()} {rotation(way)}"
    />
    :wedge(way) => <g class="of-wedge" transform={center(player.toward(way)).translation()}>
      <Wedge/>
    </g>
  }
}
