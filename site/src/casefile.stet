// What's saved of a quarrel is the moves that were made. They're played through the rules again, so
// no saved text can give a circle that the rules wouldn't.
import json { Json }
import ./circle { Circle }
import ./mediation { Mediation }
import ./neighbors { Neighbor }

pub type Move = knock(start: Neighbor, door: Neighbor) | end_week
Move is Json

pub data Casefile { moves: List<Move> = [] }
Casefile is Json

pub fn Casefile.replay(self, opening: Circle) -> Mediation {
  var mediation = Mediation(opening)
  for move in @moves { _ = make(edit mediation, move) }

  mediation
}

// A move that changes nothing isn't kept, so that Undo always undoes something.
pub fn Casefile.add(edit self, opening: Circle, move: Move) {
  var mediation = @replay(opening)
  if not make(edit mediation, move) { return }
  @moves.push(move)
}

fn make(edit mediation: Mediation, move: Move) -> Bool {
  match move {
    :knock(start, door) => mediation.knock(start, door)
    :end_week => mediation.end_week()
  }
}
