import ./comic { Comic }
import ./game
import ./wheel { Wheel }

view Page() {
  <main class="light">
    <header><h1>"Who Started It"</h1></header>
    <div class="desk"><Wheel/></div>
    <div class="strip"><Comic version={game.version}/></div>
  </main>
}
