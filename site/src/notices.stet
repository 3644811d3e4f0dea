// The page's messages. It makes room for them, so they cover nothing.
import ./links
import ./saving

pub view Notices() {
  <div id="messages" role="alert">
    if saving.is_loss_news {
      <Notice on.dismiss={saving.accept_loss()}>
        "Some of your saved progress couldn't be read."
      </Notice>
    }
    if saving.has_failed { <SaveFailure/> }
    if links.is_unplayable {
      <Notice on.dismiss={links.dismiss_unplayable()}>
        "That link isn't a quarrel that can be played."
      </Notice>
    }
    if links.link_to_select is some(link) {
      <Notice on.dismiss={links.dismiss_uncopied()}>
        <label>
          "The link couldn't be copied. Select it here:"
          <input readonly autofocus value={link} on.keydown={event.stop_propagation()}/>
        </label>
      </Notice>
    }
  </div>
}

view SaveFailure() {
  var is_dismissed = false

  if not @is_dismissed {
    <Notice on.dismiss={@is_dismissed = true}>
      "Your changes couldn't be saved on this device."
    </Notice>
  }
}

view Notice(children: view(), on.dismiss) {
  task come_into_sight { Window.scroll_into_view("messages") }

  <div class="message">
    <div>children()</div>
    <button class="small" on.click={on.dismiss()}>"OK"</button>
  </div>
}
