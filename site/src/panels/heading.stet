// The crossing's name, its story and the score.
import ../game
import ../picture/lettering { Lettering }
import ../rules/voyage { crossings }

pub view CrossingHeading() {
  <section class="crossing">
    <p class="number-of">"Crossing {game.index + 1} of {crossings.size}"</p>
    <h2><Lettering text={game.crossing.name}/></h2>
    <p class="story">{game.crossing.story}</p>
    <dl>
      <div class="of-sleeper">
        <dt>"Returns"</dt><dd>"{game.rally.returns} of {game.rally.returns_needed}"</dd>
      </div>
      <div class="of-wedge"><dt>"Wedges"</dt><dd>"{game.rally.spare_wedges}"</dd></div>
      <div><dt>"Turns"</dt><dd>"{game.rally.turn}"</dd></div>
    </dl>
  </section>
}
