// The whole picture. It's in layers, so that the ship can lean while the sea stays flat.
import ../rules/logbook { Logbook }
import ../words
import ./chalk { center }
import ./figures { Figure, Player, Wedge }
import ./frame { Frame, frame_at }
import ./ship { Sea, Ship }
import ./smears { Smears }

pub view Scene(log: Logbook, playhead: F64) {
  live bare_deck = log.pages[0].deck
  live view_box = "-110 {@bare_deck.ground.size * 50 - 385} 1150 750"
  live frame = frame_at(log, playhead)
  live lean = @frame.lean()

  <div class="scene" role="img" aria-label={words.for_deck(log.now().deck)}>
    <svg class="chalk sea" viewBox={@view_box}><Sea deck={@bare_deck}/></svg>
    <svg
      class="chalk ship"
      viewBox={@view_box}
      style.transform="rotateX({@lean.y * -9.0}deg) rotateY({@lean.x * 6.0}deg)"
    >
      <Smears log={log} playhead={playhead}/>
      <Ship deck={@bare_deck} lean={@lean}/>
      <Company frame={@frame}/>
    </svg>
  </div>
}

// Everything on deck that can be moved.
view Company(frame: Frame) {
  for wedge in frame.after.deck.wedges key (wedge.x, wedge.y) {
    <g class="piece of-wedge" transform={center(wedge).translation()}><Wedge/></g>
  }
  for i, piece in frame.after.deck.pieces key i {
    <g class="piece of-{piece.kind.name}" transform={frame.piece(i).translation()}>
      <Figure kind={piece.kind} shape={piece.shape} facing={-frame.facing()}/>
    </g>
  }
  <g class="piece of-player" transform={frame.player().translation()}>
    <Player facing={frame.facing()}/>
  </g>
}
