// The mediator's notes on what's left to do this week.
import icons { Icon }
import ./captions { names }
import ./epilogue { Moral, headline }
import ./game
import ./hint { hint, next_steps }
import ./icon_button { IconButton }
import ./medal { Medal }
import ./screen
import ./starting_over { start_over }
import ./turning

pub view Notebook() {
  live week = game.talks.past.size + 1

  <section class="notebook" aria-label="This week">
    <header>
      <h2>
        if game.ending is some(ending) { {headline(ending)} } else { "Week {@week}" }
      </h2>
      if game.ending is none {
        <small>{challenge(@week, game.par)}</small>
      }
    </header>
    <p class="advice"><Advice/></p>
    if game.best_weeks(game.quarrel) is some(weeks) {
      medal = Medal { weeks, par: game.par }
      <small>"Your medal: {medal.title()}"</small>
    }
    <div class="actions">
      if game.ending is none {
        <button class="primary" disabled={not game.has_told} on.click={game.end_week()}>
          "Let the week pass"
        </button>
      } else {
        <button class="primary" on.click={screen.show_epilogue(true)}>"Read the last page"</button>
      }
      <IconButton
        label="Hint"
        aria-pressed={screen.wants_hint}
        disabled={game.ending is not none}
        on.click={screen.show_hint(not screen.wants_hint)}
      >
        <Icon name={icons.lightbulb}/>
      </IconButton>
      <IconButton label="Undo" disabled={not game.has_begun} on.click={game.undo()}>
        <Icon name={icons.undo_2}/>
      </IconButton>
      <IconButton label="Start over" disabled={not game.has_begun} on.click={start_over()}>
        <Icon name={icons.skip_back}/>
      </IconButton>
    </div>
  </section>
}

fn challenge(week: Int, par: Int) -> Text {
  if week > par {
    "Past the perfect {par} weeks. Can all six still be kind?"
  } else {
    "Can all six be kind in {par} weeks?"
  }
}

view Advice() {
  if game.ending is some(ending) {
    <Moral ending={ending}/>
  } else if screen.wants_hint {
    <Hint/>
  } else if game.talks.week.outcome().ending() is some(:broken(holdouts)) {
    if holdouts.size == 1 {
      <b>"That leaves only {names(holdouts)}."</b>
      " If the week passes now, there’ll be nobody to share the blame, and the circle will break."
    } else {
      <b>"That leaves {names(holdouts)}."</b>
      " If the week passes now, every version will blame just one of them, and the circle will break."
    }
  } else if game.talks.week.outcome().ending() is some(:kind) {
    <b>"That’s everyone!"</b> " Let the week pass, and see what they do."
  } else if game.has_told {
    <b>{names(game.talks.week.promised)}</b>
    if turning.is_on_record {
      " will soften. Take this version to other doors, or let the week pass."
    } else {
      " will soften. Go back to your story for more, or let the week pass."
    }
  } else {
    <b>"Turn the wheel, then knock."</b>
    " Neighbors soften if they look unprovoked, unless they get all the blame."
  }
}

view Hint() {
  live steps = next_steps(game.talks)

  <b>"Hint: "</b> {hint(game.talks, @steps, turning.version.start)}
}
