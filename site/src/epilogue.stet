// The comic's last page, which says how the quarrel ended and what the mediator told everyone.
import widgets/dialog
import ./captions { names }
import ./circle { Ending }
import ./faces { Arm, Cameo, Emblem, Figure }
import ./game
import ./mediation { Week }
import ./neighbors { Neighbor }
import ./screen
import ./starting_over { try_again }
import ./verdict { first_blamed }

pub table headline(ending: Ending) -> Str {
  :kind      => "The circle turns kind"
  :broken(_) => "The circle breaks"
}

pub view Epilogue(ending: Ending) {
  <dialog.AlertDialog
    class="epilogue"
    aria-label={headline(ending)}
    on.close={screen.show_epilogue(false)}
  >
    <div class="stack">
      // The focus would otherwise start on a button, and scroll a long page to its end.
      <h2 tabindex="-1" autofocus>{headline(ending)}</h2>
      <GroupPortrait ending={ending}/>
      <p class="moral"><Moral ending={ending}/></p>
      <h3>"So who started it?"</h3>
      <ol>
        for index, week in game.talks.past key index { <Recap number={index + 1} week={week}/> }
      </ol>
      if ending is :kind {
        <Score weeks={game.talks.past.size} par={game.par}/>
      }
      <div class="row">
        <button on.click={screen.show_epilogue(false)}>"See the street"</button>
        <button on.click={try_again()}>"Try it again"</button>
        if game.quarrel.next() is some(next) {
          <button class="primary end" on.click={game.open_quarrel(next)}>
            "Next: {next.title}"
          </button>
        } else if game.quarrel is :homemade(_) {
          <button class="primary end" on.click={screen.open_editor()}>"New quarrel"</button>
        } else {
          <button class="primary end" on.click={game.open_your_own()}>"Next: Your Own"</button>
        }
      </div>
    </div>
  </dialog.AlertDialog>
}

pub view Moral(ending: Ending) {
  match ending {
    :kind => "Six neighbors still do six things to one another every week. Begin wherever you like: there’s nobody left to blame."
    :broken(holdouts) => if holdouts.size == 1 {
      "The harm no longer comes round. But {names(holdouts)} is still at it, and with nobody to share the blame, won’t hear any version at all."
    } else {
      "{names(holdouts)} are still at it, round and round. Every version blames just one of them, so nobody will soften."
    }
  }
}

view Score(weeks: Int, par: Int) {
  <p class="score">
    <b>"It took you {weeks} weeks."</b>
    if weeks == par { " Nobody could have done it faster." } else { " It can be done in {par}." }
  </p>
}

view GroupPortrait(ending: Ending) {
  <svg
    class="inked portrait"
    class.reads-kindness={ending is :kind}
    class.reads-patience={ending is not :kind}
    viewBox="0 0 500 156"
    aria-hidden="true"
  >
    <path class="ground" d="M-5 132h510v30H-5z"/>
    for who in Neighbor.all {
      is_holdout = ending is :broken(holdouts) and holdouts.has(who)
      <g transform="translate({48 + Int(who) * 80} 68)">
        reach = if is_holdout { 22 } else { 39 }
        <Arm who={who} x={-reach} y={48}/>
        <Arm who={who} x={reach} y={48}/>
        <Figure who={who} mood={if is_holdout { :peeved } else { :happy }}/>
        <Emblem reading={if is_holdout { :attack } else { :kindness }}/>
      </g>
    }
  </svg>
}

view Recap(number: Int, week: Week) {
  accused = first_blamed(week.version) else panic("only the blamed promise, and somebody did")

  <li>
    <Cameo who={accused} mood={:sheepish}/>
    <span>
      "In week {number} you said "
      <b>{accused.title}</b>
      " did. {names(week.promised)} softened."
    </span>
  </li>
}
