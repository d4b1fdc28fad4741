import ./picture/scene { Scene }
import ./rules/voyage { crossings }

view Page() {
  <main class="dark"><Scene deck={crossings[0].start().deck}/></main>
}
