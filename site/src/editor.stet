// Where a quarrel is tangled. Nothing is saved until it's played.
import ./circle { Circle, Conduct }
import ./collection { Collection }
import ./faces { Cameo }
import ./game
import ./neighbors { Neighbor }
import ./quarrels { Quarrel }
import ./screen
import ./surprise { SurprisePar, surprise }
import ./wheel_face { TangleWheel }

pub view Editor() {
  var draft = game.quarrel.circle()
  live quarrel = Quarrel.from_tangle(@draft)

  <section class="editor" aria-labelledby="editor-title">
    <h2 id="editor-title">"Tangle your own quarrel"</h2>
    <div class="preview">
      <TangleWheel tangle={@draft}/>
      <p class="outlook" class.hopeless={@quarrel is none} role="status">
        if @quarrel is some(quarrel) {
          "Can be kind in {quarrel.par()} weeks"
        } else {
          "No version would soften anybody"
        }
      </p>
    </div>
    <div class="choices">
      for who in Neighbor.all { <Habit who={who} tangle={edit @draft}/> }
      <Surprise tangle={edit @draft}/>
      <footer>
        <button
          class="primary"
          disabled={@quarrel is none}
          on.click={if @quarrel is some(quarrel) { game.open_quarrel(quarrel) }}
        >
          "Play"
        </button>
        <button on.click={screen.close_editor()}>"Cancel"</button>
      </footer>
    </div>
    <Collection/>
  </section>
}

view Habit(who: Neighbor, edit tangle: Circle) {
  live deed = @tangle.deed(who)

  <div class="choice" role="group" aria-label={who.title}>
    <Cameo who={who} mood={if @deed.conduct == :cruel { :wicked } else { :peeved }}/>
    <span><b>{who.title}</b>" is"</span>
    <select
      aria-label="{who.title}’s habit"
      value={@deed.conduct}
      on.change={@tangle.conducts[Int(who)] = value}
    >
      for conduct in [Conduct.petty, :cruel] {
        <option value={conduct.name}>{conduct.name}</option>
      }
    </select>
    "to"
    <select
      aria-label="{who.title}’s target"
      value={@deed.target}
      on.change={@tangle.targets[Int(who)] = value}
    >
      for other in Neighbor.all if other != who {
        <option value={other.name}>{other.title}</option>
      }
    </select>
  </div>
}

view Surprise(edit tangle: Circle) {
  var par: SurprisePar = 3

  <div class="surprise">
    <button on.click={@tangle = surprise(@par, @tangle).circle()}>"Surprise me"</button>
    "with a par of"
    <select aria-label="Par of the surprise" value={edit @par}>
      for weeks in 2..=5 { <option value="{weeks}">"{weeks} weeks"</option> }
    </select>
  </div>
}
