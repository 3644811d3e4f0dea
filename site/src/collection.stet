// The homemade quarrels that have a move or a medal, to reopen.
import ./game
import ./medal { Medal, MedalIcon }
import ./quarrels { Quarrel }
import ./wheel_face { TangleWheel }

pub view Collection() {
  live quarrels = game.collection()

  <section class="collection" aria-labelledby="collection-title">
    <h3 id="collection-title">"Your quarrels"</h3>
    if @quarrels.is_empty() {
      <p>"None yet. Make a move in one of your own, and it’s kept here."</p>
    } else {
      // Each par takes a search, so only the rows near the visible ones are drawn.
      <ul>
        for quarrel in @quarrels key quarrel.key() row_height 96 {
          <li><Entry quarrel={quarrel}/></li>
        }
      </ul>
    }
  </section>
}

view Entry(quarrel: Quarrel) {
  live par = quarrel.par()

  <button class="plain entry" on.click={game.open_quarrel(quarrel)}>
    <TangleWheel tangle={quarrel.circle()}/>
    <span class="facts">
      <b>"Par: {@par} weeks"</b>
      if game.best_weeks(quarrel) is some(weeks) {
        medal = Medal { weeks, par: @par }
        <span class="result">
          <span aria-hidden="true"><MedalIcon medal={medal}/></span>
          {medal.title()}
        </span>
      }
      <small>{quarrel.key()}</small>
    </span>
  </button>
}
