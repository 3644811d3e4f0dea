// The row of quarrels, each marked with the best that's been done with it.
import icons { Icon }
import widgets/tabs
import ./game
import ./quarrels { Quarrel, the_four }

pub view Shelf() {
  // A tab that has the focus takes the arrows, so a click leaves the focus just outside the tabs. A
  // tap sends a mousedown too.
  <div id="bookcase" class="bookcase" tabindex="-1">
    <tabs.Tabs
      id="quarrels"
      class="shelf"
      aria-label="Quarrels"
      items={the_four}
      selected={game.quarrel}
      on.select={game.open_quarrel(value)}
      on.mousedown.prevent={Window.focus("bookcase")}
    >
      view label(quarrel) {
        if the_four.find(quarrel) is some(place) { "{place + 1}. {quarrel.title}" }
        if game.best_weeks(quarrel) is some(weeks) {
          <Medal weeks={weeks} is_par={weeks == quarrel.par()}/>
        }
      }
    </tabs.Tabs>
  </div>
}

pub fn medal_title(weeks: Int, is_par: Bool) -> Text {
  if is_par { "Kind in a perfect {weeks} weeks" } else { "Kind in {weeks} weeks" }
}

view Medal(weeks: Int, is_par: Bool) {
  live title = medal_title(weeks, is_par)

  <span class="medal" class.perfect={is_par} role="img" aria-label={@title} data-tip={@title}>
    <Icon name={if is_par { icons.star } else { icons.heart }}/>
  </span>
}
