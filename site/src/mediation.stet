// The mediator carries one version a week, and the promises that it wins are kept the week after.
import ./circle { Circle }
import ./neighbors { Neighbor }
import ./telling { Telling }
import ./verdict { hear, looks_unprovoked }

pub data Week { version: Telling, promised: List<Neighbor> = [] }

pub type Mediation { pub readonly week: Week, pub readonly past: List<Week> }
  // Every promise was won by this week's version.
  claim every neighbor in @week.promised { hear(@week.version, neighbor) == :softens }

pub fn Mediation.new(circle: Circle) -> Mediation {
  Mediation { week: Week { version: Telling { circle, start: :agnes } }, past: [] }
}

pub fn Mediation.circle(self) -> Circle { @week.version.circle }

// Once a version has won a promise, it's the only one that can be told that week.
pub fn Mediation.settled_start(self) -> Neighbor? {
  if @week.promised.is_empty() { none } else { @week.version.start }
}

// Tells the version that begins with `start` at one door. Returns whether that won a new promise.
pub fn Mediation.knock(edit self, start: Neighbor, door: Neighbor) -> Bool {
  spec is_allowed = (old @settled_start() else start) == start and not old @week.promised.has(door)
  claim result == (is_allowed and hear(Telling { circle: old @circle(), start }, door) == :softens)
  claim if result {
    @week.promised == old @week.promised + [door] and @settled_start() == start
  }

  claim if not result { identical(self, old self) }
  claim @circle() == old @circle()

  if (@settled_start() else start) != start or @week.promised.has(door) { return false }
  version = Telling { circle: @circle(), start }
  if hear(version, door) != :softens { return false }
  @week.version = version
  @week.promised.push(door)
  true
}

// Everyone keeps their promise. Returns false, and no time passes, if nobody has made one.
pub fn Mediation.end_week(edit self) -> Bool {
  spec heard = old @week.version
  claim result == not old @week.promised.is_empty()
  claim @week.promised.is_empty() and @circle().targets == heard.circle.targets

  // Those who promised soften by exactly one step, and nobody else changes.
  claim every doer: Neighbor {
    @circle().deed(doer).conduct.harm
      == heard.circle.deed(doer).conduct.harm - (if (old @week.promised).has(doer) { 1 } else { 0 })
  }

  // Nobody gives way to a version that excuses them, or that makes them the scapegoat.
  claim every doer: Neighbor {
    if @circle().deed(doer) != heard.circle.deed(doer) {
      looks_unprovoked(heard, doer)
        and any other: Neighbor { other != doer and looks_unprovoked(heard, other) }
    }
  }

  if @week.promised.is_empty() { return false }
  next = Week { version: Telling { circle: @week.outcome(), start: @week.version.start } }
  @past.push(@week)
  @week = next
  true
}

// The circle as it will be once this week's promises are kept.
pub fn Week.outcome(self) -> Circle {
  var circle = @version.circle
  for doer in Neighbor.all {
    if @promised.has(doer) {
      circle.conducts[Int(doer)] = circle.deed(doer).conduct.softened()
    }
  }

  circle
}
