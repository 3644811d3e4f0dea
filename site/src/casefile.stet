// What's saved of a quarrel is the moves that were made. They're played through the rules again, so
// no saved text can give a circle that the rules wouldn't.
import json { Json }
import ./circle { Circle }
import ./mediation { Mediation }
import ./neighbors { Neighbor }
import ./quarrels { Quarrel }

pub type Move = knock(start: Neighbor, door: Neighbor) | end_week
Move is Json

pub data Casefile { moves: List<Move> = [], best_weeks: Int? = none }
Casefile is Json

// The quarrel that's open, and each one's casefile under its name.
pub data Progress { quarrel: Quarrel = :usual_week, casefiles: Map<Text, Casefile> = Map() }
Progress is Json

pub fn Progress.casefile(self, quarrel: Quarrel) -> Casefile {
  @casefiles.get(quarrel.name) else Casefile {}
}

pub fn Casefile.replay(self, opening: Circle) -> Mediation {
  var mediation = Mediation(opening)
  for move in @moves { _ = make(edit mediation, move) }

  mediation
}

// A move that changes nothing isn't kept, so that Undo always undoes something.
pub fn Progress.add(edit self, move: Move) {
  var mediation = @casefile(@quarrel).replay(@quarrel.circle())
  if not make(edit mediation, move) { return }

  edit casefile = @casefiles.get_or_insert(@quarrel.name, Casefile {})
  casefile.moves.push(move)
  if mediation.circle().ending() is some(:kind) {
    weeks = mediation.past.size
    casefile.best_weeks = min(weeks, casefile.best_weeks else weeks)
  }
}

pub fn Progress.undo(edit self) {
  if edit @casefiles.get(@quarrel.name) is some(casefile) { _ = casefile.moves.pop() }
}

pub fn Progress.start_over(edit self) {
  if edit @casefiles.get(@quarrel.name) is some(casefile) { casefile.moves.clear() }
}

fn make(edit mediation: Mediation, move: Move) -> Bool {
  match move {
    :knock(start, door) => mediation.knock(start, door)
    :end_week => mediation.end_week()
  }
}
