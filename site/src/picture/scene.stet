// The whole picture.
import ../rules/deck { Deck }
import ./chalk { Point, center }
import ./figures { Figure, Player }
import ./ship { Sea, Ship }

pub view Scene(deck: Deck) {
  live view_box = "-130 {deck.ground.size * 50 - 390} 1190 780"

  <svg class="chalk" viewBox={@view_box} role="img" aria-label="The deck">
    <Sea deck={deck}/>
    <Ship deck={deck} lean={Point {}}/>
    for i, piece in deck.pieces key i {
      <g class="piece of-{piece.kind.name}" transform={center(piece.at).translation()}>
        <Figure kind={piece.kind} shape={piece.shape}/>
      </g>
    }
    <g class="piece of-player" transform={center(deck.player).translation()}>
      <Player facing={1}/>
    </g>
  </svg>
}
