// The mediator carries one version a week, and the promises that it wins are kept the week after.
import ./circle { Circle }
import ./neighbors { Neighbor }
import ./telling { Telling }
import ./verdict { blamed, hear, looks_unprovoked }

pub data Week { version: Telling, promised: List<Neighbor> = [] }

// What a knock is met with. It's the neighbor's verdict, unless the week's promises come first.
// They never come before a rejection.
pub type Answer =
  | promises
  | has_promised
  | compares_notes
  | rejects
  | feels_justified
  | already_kind

pub type Mediation { pub readonly week: Week, pub readonly past: List<Week> }
  // Every promise was won by this week's version, and nobody has promised twice.
  claim is_fair(@week)
  // The same goes for each week that has passed, and none passed without a promise.
  claim every earlier in @past { could_pass(earlier) }
  // Each week begins with the circle that the one before it left.
  claim every i in 1..@past.size { @past[i].version.circle == @past[i - 1].outcome() }
  claim if @past.last() is some(last) { @week.version.circle == last.outcome() }
  // So every week that's counted took some harm out of the circle.
  claim @past.size + @week.version.circle.harm() <= opening_of(@past, @week).harm()
  // The week that turns it kind takes out at least two, since nobody softens alone.
  claim if @week.version.circle.harm() == 0 and not @past.is_empty() {
    @past.size < opening_of(@past, @week).harm()
  }

pub spec fn is_fair(week: Week) -> Bool {
  every i, neighbor in week.promised {
    hear(week.version, neighbor) == :softens and every j in 0..i { week.promised[j] != neighbor }
  }
}

pub spec fn could_pass(week: Week) -> Bool { is_fair(week) and not week.promised.is_empty() }

spec fn opening_of(past: [Week], week: Week) -> Circle {
  if past.is_empty() { week.version.circle } else { past[0].version.circle }
}

// The circle as it was in the first week.
pub spec fn Mediation.opening(self) -> Circle { opening_of(@past, @week) }

pub fn Mediation.new(circle: Circle) -> Mediation {
  claim result.circle() == circle and result.past.is_empty() and result.week.promised.is_empty()

  Mediation { week: Week { version: Telling { circle, start: :agnes } }, past: [] }
}

pub fn Mediation.circle(self) -> Circle { @week.version.circle }

pub fn Mediation.has_begun(self) -> Bool { not (@past.is_empty() and @week.promised.is_empty()) }

// The beginning of the version that was told. That's the first to win a promise this week, and the
// only one that can win any more.
pub fn Mediation.told_start(self) -> Neighbor? {
  claim (result is none) == @week.promised.is_empty()
  claim if result is some(start) { start == @week.version.start }

  if @week.promised.is_empty() { none } else { @week.version.start }
}

pub fn Mediation.answer(self, start: Neighbor, door: Neighbor) -> Answer {
  spec verdict = hear(Telling { circle: @circle(), start }, door)

  // A neighbor rejects just the versions that blame them alone, whether or not they've promised.
  claim (result == :rejects) == (blamed(Telling { circle: @circle(), start }) == [door])

  // To every other version, someone who has promised says so.
  claim (result == :has_promised) == (@week.promised.has(door) and verdict != :rejects)

  // Anyone else answers the version that's at their door, though a second one wins no promise.
  claim if not @week.promised.has(door) {
    (result == :feels_justified) == (verdict == :feels_justified)
      and (result == :already_kind) == (verdict == :already_kind)
  }

  claim if result == :compares_notes {
    not @week.promised.is_empty() and start != @week.version.start
  }

  match hear(Telling { circle: @circle(), start }, door) {
    :rejects => :rejects
    _ if @week.promised.has(door) => :has_promised
    :softens => if (@told_start() else start) == start { :promises } else { :compares_notes }
    :feels_justified => :feels_justified
    :already_kind => :already_kind
  }
}

// Tells the version that begins with `start` at one door. Returns whether that won a new promise.
pub fn Mediation.knock(edit self, start: Neighbor, door: Neighbor) -> Bool {
  spec is_allowed = (old @told_start() else start) == start and not old @week.promised.has(door)
  claim result == (is_allowed and hear(Telling { circle: old @circle(), start }, door) == :softens)
  claim if result {
    @week.promised == old @week.promised + [door] and @told_start() == start
  }

  claim if not result { identical(self, old self) }
  claim @circle() == old @circle() and @past == old @past

  // Every promise that's spoken is recorded, and no other.
  claim result == (old @answer(start, door) == :promises)

  // No knock takes back a promise, and a rejected version wins none.
  claim every who in old @week.promised { @week.promised.has(who) }
  claim if old @answer(start, door) == :rejects { identical(self, old self) }

  if (@told_start() else start) != start or @week.promised.has(door) { return false }
  version = Telling { circle: @circle(), start }
  if hear(version, door) != :softens { return false }
  @week.version = version
  @week.promised.push(door)
  true
}

// Everyone keeps their promise. Returns false, and no time passes, if nobody has made one.
pub fn Mediation.end_week(edit self) -> Bool {
  spec heard = old @week.version
  claim result == not old @week.promised.is_empty()
  claim @week.promised.is_empty() and @circle().targets == heard.circle.targets

  // The week goes on the record just as it was, and nothing that's on the record changes.
  claim if result { @past == old @past + [old @week] } else { identical(self, old self) }
  claim @opening() == old @opening()

  // Those who promised soften by exactly one step, and nobody else changes.
  claim every doer: Neighbor {
    @circle().deed(doer).conduct.harm
      == heard.circle.deed(doer).conduct.harm - (if (old @week.promised).has(doer) { 1 } else { 0 })
  }

  // Nobody gives way to a version that excuses them, or that makes them the scapegoat.
  claim every doer: Neighbor {
    if @circle().deed(doer) != heard.circle.deed(doer) {
      looks_unprovoked(heard, doer)
        and any other: Neighbor { other != doer and looks_unprovoked(heard, other) }
    }
  }

  if @week.promised.is_empty() { return false }
  next = Week { version: Telling { circle: @week.outcome(), start: @week.version.start } }
  @past.push(@week)
  @week = next
  true
}

// The circle as it will be once this week's promises are kept.
pub fn Week.outcome(self) -> Circle {
  claim result.targets == @version.circle.targets
  claim every doer: Neighbor {
    was = @version.circle.deed(doer).conduct
    result.deed(doer).conduct == if @promised.has(doer) { was.softened() } else { was }
  }

  claim if could_pass(self) { result.harm() < @version.circle.harm() }
  claim never panics
  claim terminates

  var circle = @version.circle
  for seat, doer in Neighbor.all {
    invariant every other: Neighbor {
      was = @version.circle.deed(other).conduct
      circle.deed(other).conduct
        == if Int(other) < seat and @promised.has(other) { was.softened() } else { was }
    }

    if @promised.has(doer) {
      circle.conducts[Int(doer)] = circle.deed(doer).conduct.softened()
    }
  }

  circle
}
