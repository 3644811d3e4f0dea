// The keyboard's shortcuts.
import widgets/shortcuts { Command }
import ./game
import ./neighbors { Neighbor }
import ./turning

pub type Action = turn(notches: Int) | knock(door: Neighbor) | end_week | undo

pub live all = [
  Command { id: Action.turn(-1), label: "Begin a day earlier", keys: "left" },
  Command { id: Action.turn(1), label: "Begin a day later", keys: "right" },
  Command { id: Action.end_week, label: "Let the week pass", keys: "w" },
  Command { id: Action.undo, label: "Undo", keys: "u" },
] + Neighbor.all.map(knock_command)

fn knock_command(door: Neighbor) -> Command<Action> {
  Command { id: Action.knock(door), label: "Call on {door.title}", keys: door.name.first_bytes(1) }
}

// A key that's held down repeats, and only the wheel goes on with it.
pub fn run(chosen: Action, is_repeat: Bool) {
  if is_repeat and chosen is not :turn(_) { return }
  match chosen {
    :turn(notches) => turning.turn_by(notches)
    :knock(door) => game.knock(door)
    :end_week => game.end_week()
    :undo => game.undo()
  }
}
