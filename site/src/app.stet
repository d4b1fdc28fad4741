// The slate, and where everything goes on it.
import site
import ./game
import ./keys
import ./panels/chart { Chart }
import ./panels/controls { Controls }
import ./panels/heading { CrossingHeading }
import ./panels/help { Help }
import ./panels/status { Status }
import ./panels/steward { Steward }
import ./panels/tilts { Tilts }
import ./picture/lettering { Lettering }
import ./picture/scene { Scene }
import ./pointing
import ./progress
import ./rallies
import ./speaker { Speaker, WebAudio }

const config = site.Config { wasm: ["site/src/thinking"] }

with Speaker = WebAudio {}

type Sheet = chart | help

view Page() {
  var sheet: Sheet? = none

  <main
    class="dark slate"
    on.mount={pointing.listen()}
    on.keydown={keys.press(event)}
    on.keyup={keys.release(event)}
    on.focusin={keys.forget_tab()}
    on.pointerdown={
      keys.forget_tab()
      pointing.note_press(pointing.device_of(event.touch))
    }
  >
    <header>
      <h1><Lettering text="Rally with a Sleeping Passenger"/></h1>
      <nav>
        <button on.click={@sheet = :help}>"How to play"</button>
        <button on.click={@sheet = :chart}>"Chart"</button>
        <button on.click={progress.toggle_sound()}>
          if progress.has_sound { "Mute" } else { "Unmute" }
        </button>
      </nav>
    </header>
    <div class="about"><CrossingHeading/></div>
    <div class="board">
      <Tilts/>
      <Scene key={game.index}/>
      <Status on.open_chart={@sheet = :chart}/>
    </div>
    <div class="hands">
      <Controls/>
      <Steward key={game.index}/>
      if not rallies.are_all_saved {
        <p class="of-trolley" role="alert">
          "This browser won't save, so your rallies last until the page is closed or reloaded."
        </p>
      }
    </div>
    if @sheet == :chart { <Chart on.close={@sheet = none}/> }
    if @sheet == :help { <Help on.close={@sheet = none}/> }
  </main>
}
