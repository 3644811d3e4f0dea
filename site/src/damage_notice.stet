import widgets/toasts
import ./game

// Says that part of the save was lost, for as long as that's news.
pub view DamageNotice() {
  task show_notice {
    run while game.is_loss_news

    _ = await toasts.show_with_button(
      "Some of your saved progress couldn't be read.",
      "OK",
      kind: :warning,
      duration: 0s,
    )
    game.accept_loss()
  }

  <toasts.ToastList class="notices"/>
}
