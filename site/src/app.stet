// The slate, and where everything goes on it.
import ./game
import ./keys
import ./panels/controls { Controls }
import ./panels/heading { CrossingHeading }
import ./panels/status { Status }
import ./panels/tilts { Tilts }
import ./picture/lettering { Lettering }
import ./picture/scene { Scene }

view Page() {
  <main class="dark slate" on.keydown={keys.press(event)}>
    <header>
      <h1><Lettering text="Rally with a Sleeping Passenger"/></h1>
    </header>
    <div class="about"><CrossingHeading/></div>
    <div class="board">
      <Tilts/>
      <Scene key={game.index}/>
      <Status/>
    </div>
    <div class="hands"><Controls/></div>
  </main>
}
