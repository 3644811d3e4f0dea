import widgets/dialog
import widgets/shortcuts
import ./commands
import ./faces { Emblem, Face, mood_for }
import ./telling { Reading }

pub view Help(on.close) {
  <dialog.Dialog class="help" aria-label="How to play" on.close={on.close()}>
    <div class="stack">
      <div class="row">
        <h2>"How to play"</h2>
        <button class="primary end" on.click={on.close()}>"Got it"</button>
      </div>
      <p>
        "You’re the mediator, and you never lie. Every version has the same six deeds in the same circle. You only choose where it begins, and that decides how each one looks."
      </p>
      <ul>
        for reading in Reading.all { <Legend reading={reading}/> }
      </ul>
      <p>
        "Someone who’s been harmed several times is judged against the worst of those harms, or the earliest on a tie."
      </p>
      <ol>
        <li>
          <b>"Turn the wheel"</b>
          " by dragging it, or tap a face. Its arrows show who does what to whom: thick for cruel, thin for petty and dotted for kind."
        </li>
        <li>
          <b>"Knock on doors."</b>
          " Someone who’s shown attacking promises to soften by a step, from cruel to petty or from petty to kind. But nobody accepts a version that blames them alone."
        </li>
        <li>
          <b>"Keep turning."</b>
          " The wheel turns all week, but neighbors compare notes: after the first promise, only that version wins more. The wheel marks where it begins, and “Back to my story” takes you there."
        </li>
        <li>
          <b>"Let the week pass,"</b>
          " wherever the wheel points, and the promises are kept."
        </li>
        <li>
          <b>"Leave nobody behind."</b>
          " If harm remains and no version would win a promise, the circle breaks, whether one quarreler is left or several. If the last ones soften together, it turns kind."
        </li>
      </ol>
      <details><summary>"Keys"</summary><shortcuts.Sheet commands={commands.all}/></details>
    </div>
  </dialog.Dialog>
}

view Legend(reading: Reading) {
  <li class="reads-{reading.name}">
    <svg class="inked" viewBox="-44 -66 88 96" aria-hidden="true">
      <Face who={:agnes} mood={mood_for(reading)}/>
      <Emblem reading={reading}/>
    </svg>
    <b>{reading.title}</b>
    {meaning(reading)}
  </li>
}

table meaning(reading: Reading) -> Str {
  :attack   => "Does harm before suffering any"
  :revenge  => "Is harmed, and passes on as much or more"
  :patience => "Is harmed, and passes on less"
  :kindness => "Is kind, with nothing to forgive"
}
