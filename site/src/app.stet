// The slate, and where everything goes on it.
import ./game
import ./keys
import ./panels/chart { Chart }
import ./panels/controls { Controls }
import ./panels/heading { CrossingHeading }
import ./panels/status { Status }
import ./panels/tilts { Tilts }
import ./picture/lettering { Lettering }
import ./picture/scene { Scene }

view Page() {
  var shows_chart = false

  <main class="dark slate" on.keydown={keys.press(event)}>
    <header>
      <h1><Lettering text="Rally with a Sleeping Passenger"/></h1>
      <nav>
        <button on.click={@shows_chart = true}>"Chart"</button>
      </nav>
    </header>
    <div class="about"><CrossingHeading/></div>
    <div class="board">
      <Tilts/>
      <Scene key={game.index}/>
      <Status on.open_chart={@shows_chart = true}/>
    </div>
    <div class="hands"><Controls/></div>
    if @shows_chart { <Chart on.close={@shows_chart = false}/> }
  </main>
}
