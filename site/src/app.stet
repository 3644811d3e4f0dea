import ./comic { Comic }
import ./quarrels { Quarrel }
import ./telling { Telling }

view Page() {
  <main class="light">
    <header><h1>"Who Started It"</h1></header>
    <Comic version={Telling { circle: Quarrel.usual_week.circle(), start: :agnes }}/>
  </main>
}
