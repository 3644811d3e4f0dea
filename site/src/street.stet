// The six front doors, and what's said at them.
import ./circle { Conduct }
import ./game
import ./house { House }
import ./neighbors { Neighbor }
import ./screen
import ./turning

pub view Street() {
  <section aria-label="The street">
    <div class="talk" role="status">
      if screen.reply is some(reply) {
        <p class="speech door-{Int(reply.door)}" key={reply.words}>
          <b>"{reply.door.title}: "</b>{reply.words}
        </p>
      } else {
        <p class="aside">"Knock on a door to tell this version."</p>
      }
    </div>
    <div class="doors">
      for who in Neighbor.all {
        <Door who={who} conduct={turning.version.circle.deed(who).conduct}/>
      }
    </div>
  </section>
}

view Door(who: Neighbor, conduct: Conduct) {
  live has_promised = game.talks.week.promised.has(who)
  live answer = if screen.reply?.door == who { screen.reply?.answer } else { none }

  // The rest of a double click would only talk over the reply.
  fn is_repeat(click: PointerEvent) -> Bool { click.click_count > 1 and screen.reply?.door == who }

  <button
    class="plain door"
    aria-label="Knock on {who.title}’s door"
    aria-describedby="habit-{who.name}"
    on.click={if not is_repeat(event) { game.knock(who) }}
  >
    <House who={who} conduct={conduct} has_promised={@has_promised} answer={@answer}/>
    <span class="plate">
      <b>{who.title}</b>
      <span class="habit" class.promised={@has_promised} id="habit-{who.name}">
        if @has_promised {
          "{conduct.name} → {conduct.softened().name}"
        } else {
          "is {conduct.name}"
        }
      </span>
    </span>
  </button>
}
