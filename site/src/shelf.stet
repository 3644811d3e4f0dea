// The row of quarrels, each marked with the best that's been done with it.
import widgets/tabs
import ./game
import ./medal { Medal, MedalIcon }
import ./quarrels { Quarrel, the_four }
import ./screen

// The place of the tab that the homemade quarrels and the editor share.
const your_own: Int = the_four.size

pub view Shelf() {
  // A tab that has the focus takes the arrows, so a click leaves the focus just outside the tabs. A
  // tap sends a mousedown too.
  <div id="bookcase" class="bookcase" tabindex="-1">
    <tabs.Tabs
      id="quarrels"
      class="shelf"
      aria-label="Quarrels"
      items={List.filled_by(your_own + 1, place => place)}
      selected={
        if screen.is_editing { your_own } else { the_four.find(game.quarrel) else your_own }
      }
      on.select={
        if value == your_own { game.open_your_own() } else { game.open_quarrel(the_four[value]) }
      }
      on.mousedown.prevent={Window.focus("bookcase")}
    >
      view label(place) {
        if place == your_own { "Your Own" } else { "{place + 1}. {the_four[place].title}" }
        if quarrel_at(place) is some(quarrel) and game.best_weeks(quarrel) is some(weeks) {
          <MedalIcon medal={Medal { weeks, par: quarrel.par() }}/>
        }
      }
    </tabs.Tabs>
  </div>
}

fn quarrel_at(place: Int) -> Quarrel? {
  if place == your_own { game.last_homemade } else { the_four[place] }
}
