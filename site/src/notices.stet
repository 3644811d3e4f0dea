// The page's messages. It makes room for them, so they cover nothing.
import ./game

pub view Notices() {
  <div id="notices" role="alert">
    if game.is_loss_news {
      <Notice on.dismiss={game.accept_loss()}>
        "Some of your saved progress couldn't be read."
      </Notice>
    }
    if game.has_save_failed { <SaveFailure/> }
  </div>
}

view SaveFailure() {
  var is_dismissed = false

  if not @is_dismissed {
    <Notice on.dismiss={@is_dismissed = true}>
      "Your changes couldn't be saved on this device."
    </Notice>
  }
}

view Notice(children: view(), on.dismiss) {
  task come_into_sight { Window.scroll_into_view("notices") }

  <div class="message">
    <div>children()</div>
    <button class="small" on.click={on.dismiss()}>"OK"</button>
  </div>
}
