// The two ways back to week 1, and what they ask first.
import widgets/dialog
import ./game

const warning = "Everyone goes back to their old habits."

pub fn start_over() { ask_to_start_over(warning) }

// From the last page. A kind circle has nothing left to lose.
pub fn try_again() {
  if game.is_won() {
    game.start_over(game.quarrel)
  } else {
    ask_to_start_over("{warning} To rescue this game instead, Undo can take the last week back.")
  }
}

action ask_to_start_over(detail: Text) {
  skip if running

  // Another tab may open a different quarrel while this one waits for an answer.
  quarrel = game.quarrel
  if await dialog.confirm("Start this quarrel over?", detail: detail, accept: "Back to week 1") {
    game.start_over(quarrel)
  }
}
