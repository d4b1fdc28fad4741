// The whole picture. It's in layers, so the ship can lean while the sea and the ball don't.
import ../game
import ../hand
import ../mumbles { mumble }
import ../player
import ../playhead
import ../preview
import ../watch
import ../words
import ./arc { Arc, Ball, Marks, StruckBall }
import ./chalk { Point, center }
import ./cue { CueMark }
import ./figures { Figure, Player, Wedge }
import ./frame { frame_at }
import ./guides { Ghosts, Target }
import ./measures { drawing_height, drawing_width, middle_x, middle_y }
import ./pointer { Pointer }
import ./ship { Sea, Ship }
import ./shot { bat_height, bat_reach, shot_at }
import ./smears { Smears }
import ./trimmings { Bunting, Trimmings }

live first_deck = game.crossing.start().deck
live middle = Point { x: middle_x, y: middle_y(@first_deck.ground.size) }
live top_left = @middle.moved(-drawing_width / 2.0, -drawing_height / 2.0)
live view_box = "{@top_left.pair()} {drawing_width} {drawing_height}"
live instant = frame_at(game.log, playhead.at)
live lean = @instant.lean()
live struck = shot_at(game.log, playhead.at, preview.move)

live aimed = if hand.tool == :swing and playhead.is_still { preview.course } else { none }

live shows_ghosts = playhead.is_still and (preview.tilts_ahead > 1 or not game.rally.is_over())

pub view Scene() {
  <div
    class="scene"
    class.looking-ahead={preview.tilts_ahead > 1}
    style.--units-across="{drawing_width}"
    style.--units-down="{drawing_height}"
  >
    <Layers/>
    <Mumble/>
  </div>
}

view Layers() {
  <div role="img" aria-label={words.for_deck(game.rally.deck)}>
    <svg class="chalk sea" viewBox={@view_box}><Sea deck={@first_deck}/></svg>
    <svg
      class="chalk ship"
      viewBox={@view_box}
      style.transform="rotateX({@lean.y * -9.0}deg) rotateY({@lean.x * 6.0}deg)"
    >
      <OnDeck/>
    </svg>
    if @struck is some(struck) { <Pointer shot={struck} middle={@middle}/> }
    <svg viewBox={@view_box}><InTheAir/></svg>
  </div>
}

view OnDeck() {
  <Smears log={game.log} playhead={playhead.at}/>
  <Ship deck={@first_deck} lean={@lean}/>
  <Trimmings deck={@first_deck}/>
  if playhead.is_celebrating { <Bunting rows={@first_deck.ground.size}/> }
  <Company/>
  if @shows_ghosts {
    <Ghosts deck={game.rally.deck} foreseen={preview.deck} facing={-@instant.facing()}/>
  }
  if @struck is some(struck) { <Marks ahead={struck.ahead}/> }
  for move in hand.open_moves key words.for_move(move) {
    <Target move={move} rally={game.rally} on.click={player.pick(move)}/>
  }
  if @aimed is some(aimed) { <Marks ahead={aimed}/> }
  if watch.cue is some(cue) { <CueMark cue={cue}/> }
}

// Everything on deck that can be moved.
view Company() {
  live deck = @instant.after.deck

  for wedge in @deck.wedges key (wedge.x, wedge.y) {
    <g class="piece of-wedge" transform={center(wedge).translation()}><Wedge/></g>
  }
  for i, piece in @deck.pieces key i {
    <g
      class="piece of-{piece.kind.name}"
      class.leaving={piece != preview.deck.pieces.get(i)}
      transform={@instant.piece(i).translation()}
    >
      <Figure kind={piece.kind} shape={piece.shape} facing={-@instant.facing()}/>
    </g>
  }
  <g class="piece of-player" transform={@instant.player().translation()}>
    <Player facing={@instant.facing()}/>
  </g>
}

view InTheAir() {
  if @aimed is some(aimed) { <Arc ahead={aimed}/> }
  if @struck is some(struck) {
    <StruckBall shot={struck}/>
  } else {
    // The ball sits just off the bat, so that both can be seen.
    <Ball
      at={@instant.player().moved(F64(@instant.facing()) * (bat_reach + 16.0), -bat_height - 12.0)}
    />
  }
}

// The words drift along the top of the picture, to stay above the sleeper. They go to its foot
// when the pointer may want their place.
view Mumble() {
  live said = mumble(game.crossing, game.log, playhead.turn_shown)
  live sleeper = @instant.after.deck.pieces.first_where(piece => piece.kind == :sleeper)
  live percent = 10 + (@sleeper?.at.x else 0) * 10

  <p
    class="mumble of-sleeper"
    class.at-foot={@struck?.is_leaving_at_the_top(@first_deck.ground[0].size) else false}
    key={@said}
    style.--letters="{@said.char_count()}"
    style.left="{@percent}%"
    style.translate="{-@percent}% 0"
  >
    {@said}
  </p>
}
