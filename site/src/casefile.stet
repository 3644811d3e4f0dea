// What's saved of a quarrel is the moves that were made. They're played through the rules again, so
// no saved text can give a circle that the rules wouldn't.
import json { Json }
import ./circle { Circle }
import ./mediation { Mediation, Week }
import ./neighbors { Neighbor }
import ./par { is_possible_result, par_is_never_beaten }
import ./quarrels { Quarrel, has_its_own_key, homemade_named }
import ./telling { Telling }
import ./verdict { hear }

pub type Move = knock(start: Neighbor, door: Neighbor) | end_week
Move is Json

pub data Casefile { moves: List<Move> = [], best_weeks: Int? = none }
Casefile is Json

// The quarrel that's open, and each one's casefile under its key. Only the methods here change it.
pub type Progress {
  pub readonly quarrel: Quarrel = :usual_week,
  casefiles: Map<Text, Casefile> = Map(),
  // The keys of homemade quarrels, last opened first.
  recent: List<Text> = [],
}
  // No method, even one that's added later, takes a medal away or makes it worse.
  claim every method { keeps_medals(old self, self) }

pub Progress is Json

pub fn Progress.new() -> Progress { Progress {} }

// For a save that has to be read a part at a time.
pub fn Progress.restored(
  quarrel: Quarrel,
  take casefiles: Map<Text, Casefile>,
  take recent: List<Text>,
) -> Progress {
  Progress { quarrel, casefiles, recent }
}

fn Progress.casefile(self, quarrel: Quarrel) -> Casefile {
  @casefiles.get(quarrel.key()) else Casefile {}
}

// The result that earns a medal. Saved text may hold any number, and an impossible one is ignored.
pub fn Progress.best_weeks(self, quarrel: Quarrel) -> Int? {
  claim every weeks: Int {
    (result == weeks)
      == (@casefile(quarrel).best_weeks == weeks and is_possible_result(quarrel, weeks))
  }

  weeks = try @casefile(quarrel).best_weeks
  if is_possible_result(quarrel, weeks) { weeks } else { none }
}

// The open quarrel, as it stands.
pub fn Progress.talks(self) -> Mediation {
  claim result == replayed(@quarrel.circle(), @casefile(@quarrel).moves)
  claim result.opening() == @quarrel.circle()

  @casefile(@quarrel).replay(@quarrel.circle())
}

fn Casefile.replay(self, opening: Circle) -> Mediation {
  claim result == replayed(opening, @moves) and result.opening() == opening

  // Nobody has promised or softened without hearing that very version at their own door.
  claim was_knocked_for(result.week, @moves)
  claim every week in result.past { was_knocked_for(week, @moves) }

  var mediation = Mediation(opening)
  for move in @moves { _ = make(edit mediation, move) }

  mediation
}

pub fn Progress.open(edit self, quarrel: Quarrel) {
  claim identical(self, Progress { ..old self, quarrel, recent: @recent })

  // One that's left for another without a move will never be listed, so it isn't kept.
  latest = if quarrel is :homemade(_) { some(quarrel) } else { @last_homemade() }
  if latest is some(first) {
    @recent = [first.key()] + @recent.filter(key => key != first.key() and @casefiles.has(key))
  }

  @quarrel = quarrel
}

pub fn Progress.last_homemade(self) -> Quarrel? {
  if @quarrel is :homemade(_) { return @quarrel }
  homemade_named(try @recent.first_where(key => homemade_named(key) is not none))
}

// The homemade quarrels that have a move or a medal, last opened first. If a damaged save has lost
// one's place, it comes after the rest.
pub fn Progress.collection(self) -> List<Quarrel> {
  var keys = Set<Text>(), found = List<Quarrel>()
  for key in [@quarrel.key()] + @recent + @casefiles.keys() { keys.add(key) }
  for key in keys {
    quarrel = homemade_named(key) else continue
    if @has_move_or_medal(quarrel) { found.push(quarrel) }
  }

  found
}

fn Progress.has_move_or_medal(self, quarrel: Quarrel) -> Bool {
  @casefile(quarrel).replay(quarrel.circle()).has_begun() or @best_weeks(quarrel) is not none
}

// A move that changes nothing isn't kept.
pub fn Progress.add(edit self, move: Move) {
  claim @talks() == made(old @talks(), move)
  claim if @talks() == old @talks() {
    identical(self, old self)
  } else {
    @casefile(@quarrel).moves == old @casefile(@quarrel).moves + [move]
  }

  claim keeps_the_rest(old self, self, @quarrel)

  // The move that turns the circle kind records its weeks, unless a game was quicker. No other
  // does.
  spec was_best = old @best_weeks(@quarrel)
  claim if @talks() != old @talks() and @talks().circle().ending() is some(:kind) {
    took = @talks().past.size
    @best_weeks(@quarrel) == min(took, was_best else took)
  } else {
    @best_weeks(@quarrel) == was_best
  }

  var mediation = @talks()
  if not make(edit mediation, move) { return }

  proof has_its_own_key(@quarrel)
  best = @best_weeks(@quarrel)
  edit casefile = @casefiles.get_or_insert(@quarrel.key(), Casefile {})
  casefile.moves.push(move)
  if mediation.circle().ending() is some(:kind) {
    proof par_is_never_beaten(old @quarrel, mediation)
    weeks = mediation.past.size
    casefile.best_weeks = min(weeks, best else weeks)
  }
}

// Takes back the last move that changed anything. Saved text may have others after it.
pub fn Progress.undo(edit self) {
  // It goes back by exactly one move, if there is one.
  claim if (old @talks()).has_begun() {
    @talks() != old @talks() and any move: Move { made(@talks(), move) == old @talks() }
  } else {
    @talks() == old @talks()
  }

  // If that move is the last one saved, as it is after `add`, the game is just as it was before it.
  spec moves = old @casefile(@quarrel).moves
  claim if not moves.is_empty() {
    before = replayed(@quarrel.circle(), moves[..moves.size - 1])
    if before != old @talks() { @talks() == before }
  }

  claim keeps_the_rest(old self, self, @quarrel)
  claim @best_weeks(@quarrel) == old @best_weeks(@quarrel)

  proof has_its_own_key(@quarrel)
  opening = @quarrel.circle()
  if edit @casefiles.get(@quarrel.key()) is some(casefile) {
    casefile.moves.truncate(last_change(opening, casefile.moves) else 0)
  }
}

fn last_change(opening: Circle, moves: [Move]) -> Int? {
  claim (result is none) == (not replayed(opening, moves).has_begun())
  claim if result is some(at) {
    is_last_change(opening, moves, at)
  } else {
    replayed(opening, moves) == Mediation(opening)
  }

  var mediation = Mediation(opening), last: Int? = none
  for index, move in moves {
    invariant mediation == replayed(opening, moves[..index])
    invariant if last is some(at) {
      mediation.has_begun() and is_last_change(opening, moves[..index], at)
    } else {
      mediation == Mediation(opening)
    }

    if make(edit mediation, move) { last = index }
  }

  last
}

pub fn Progress.start_over(edit self, quarrel: Quarrel) {
  claim replayed(quarrel.circle(), @casefile(quarrel).moves) == Mediation(quarrel.circle())
  claim @best_weeks(quarrel) == old @best_weeks(quarrel)
  claim keeps_the_rest(old self, self, quarrel)

  proof has_its_own_key(quarrel)
  if edit @casefiles.get(quarrel.key()) is some(casefile) { casefile.moves.clear() }
}

fn make(edit mediation: Mediation, move: Move) -> Bool {
  // The claims above speak of this function, so these say what it does.
  spec was = old mediation
  claim if move is :knock(start, door) {
    version = Telling { circle: was.circle(), start }
    is_allowed = was.week.promised.is_empty()
      or (was.week.version == version and not was.week.promised.has(door))
    result == (is_allowed and hear(version, door) == :softens)
      and mediation.past == was.past
      and if result {
        mediation.week.version == version and mediation.week.promised == was.week.promised + [door]
      }
  }

  claim if move is :end_week {
    result == (not was.week.promised.is_empty())
      and if result {
        mediation.past == was.past + [was.week] and mediation.week.promised.is_empty()
      }
  }

  claim if not result { identical(mediation, was) }

  match move {
    :knock(start, door) => mediation.knock(start, door)
    :end_week => mediation.end_week()
  }
}

// `make`, in a form that a claim can call.
fn made(before: Mediation, move: Move) -> Mediation {
  claim never panics
  claim terminates

  var after = copy before
  _ = make(edit after, move)
  after
}

spec fn replayed(opening: Circle, moves: [Move]) -> Mediation {
  last = moves.last() else return Mediation(opening)
  made(replayed(opening, moves[..moves.size - 1]), last)
}

spec fn is_last_change(opening: Circle, moves: [Move], at: Int) -> Bool {
  if not (0 <= at < moves.size) { return false }
  (before, now) = (replayed(opening, moves[..at]), replayed(opening, moves))
  before != now
    and made(before, moves[at]) == now
    and (at == moves.size - 1 or replayed(opening, moves[..moves.size - 1]) == now)
}

spec fn was_knocked_for(week: Week, moves: [Move]) -> Bool {
  every door in week.promised { moves.has(:knock(week.version.start, door)) }
}

// The same quarrel is open, and no casefile but one has changed.
spec fn keeps_the_rest(before: Progress, after: Progress, changed: Quarrel) -> Bool {
  after.quarrel == before.quarrel and every other: Quarrel {
    other == changed or after.casefile(other) == before.casefile(other)
  }
}

spec fn keeps_medals(before: Progress, after: Progress) -> Bool {
  every quarrel: Quarrel {
    if before.best_weeks(quarrel) is some(was) {
      after.best_weeks(quarrel) is some(now) and now <= was
    }
  }
}
