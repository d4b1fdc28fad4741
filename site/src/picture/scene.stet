// The whole picture. It's in layers, so the ship can lean while the sea and the ball don't.
import ../rules/logbook { Logbook }
import ../words
import ./arc { Ball, Marks, StruckBall }
import ./chalk { center }
import ./figures { Figure, Player, Wedge }
import ./frame { Frame, frame_at }
import ./ship { Sea, Ship }
import ./shot { bat_height, bat_reach, shot_at }
import ./smears { Smears }

pub view Scene(log: Logbook, playhead: F64) {
  live bare_deck = log.pages[0].deck
  live view_box = "-110 {@bare_deck.ground.size * 50 - 385} 1150 750"
  live frame = frame_at(log, playhead)
  live lean = @frame.lean()
  live struck = shot_at(log, playhead)

  <div class="scene" role="img" aria-label={words.for_deck(log.now().deck)}>
    <svg class="chalk sea" viewBox={@view_box}><Sea deck={@bare_deck}/></svg>
    <svg
      class="chalk ship"
      viewBox={@view_box}
      style.transform="rotateX({@lean.y * -9.0}deg) rotateY({@lean.x * 6.0}deg)"
    >
      <Smears log={log} playhead={playhead}/>
      <Ship deck={@bare_deck} lean={@lean}/>
      <Company frame={@frame}/>
      if @struck is some(struck) and not struck.is_lost { <Marks flight={struck.flight}/> }
    </svg>
    <svg class="air" viewBox={@view_box}>
      if @struck is some(struck) {
        <StruckBall shot={struck}/>
      } else {
        <Ball at={@frame.player().moved(F64(@frame.facing()) * bat_reach, -bat_height)}/>
      }
    </svg>
  </div>
}

// Everything on deck that can be moved.
view Company(frame: Frame) {
  for wedge in frame.after.deck.wedges key (wedge.x, wedge.y) {
    <g class="piece of-wedge" transform={center(wedge).translation()}><Wedge/></g>
  }
  for i, piece in frame.after.deck.pieces key i {
    <g class="piece of-{piece.kind.name}" transform={frame.piece(i).translation()}>
      <Figure kind={piece.kind} shape={piece.shape} facing={-frame.facing()}/>
    </g>
  }
  <g class="piece of-player" transform={frame.player().translation()}>
    <Player facing={frame.facing()}/>
  </g>
}
