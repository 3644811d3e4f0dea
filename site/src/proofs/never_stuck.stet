// Why a circle that hasn't ended can always be turned kind, whoever picks on whom. One promise a
// week will do it, until the last two have to be made together.
part of planner

proof fn is_never_stuck(circle: Circle) {
  require circle.ending() is none
  decreases circle.harm()
  claim can_turn_kind(circle, circle.harm() - 1)

  goes_on_at_a_gap(circle)
  start = Neighbor.all.first_where(who => is_gap(circle, who)) else return
  week = cautious_week(circle, start)
  caution_is_safe(circle, start)
  if circle.harm() > 2 {
    goes_on_at_a_gap(week.outcome())
    is_never_stuck(week.outcome())
  }
}

// It's `who` again, if nobody else does harm.
spec fn next_quarreler(circle: Circle, who: Neighbor) -> Neighbor {
  from_first_harm(Telling { circle, start: who.after(1) }).start
}

// A quarreler who spares the next one. The version that begins there blames them both.
spec fn is_gap(circle: Circle, who: Neighbor) -> Bool {
  next = next_quarreler(circle, who)
  does_harm(circle, who) and next != who and circle.deed(who).target != next
}

spec fn has_gap(circle: Circle) -> Bool { Neighbor.all.any(who => is_gap(circle, who)) }

proof fn goes_on_at_a_gap(circle: Circle) {
  claim (circle.ending() is none) == has_gap(circle)

  prove every start: Neighbor {
    wins = wins_a_promise(Telling { circle, start })
    (wins or not is_gap(circle, start)) and (has_gap(circle) or not wins)
  } by {
    promises_come_from_gaps(Telling { circle, start })
  }
}

proof fn promises_come_from_gaps(version: Telling) {
  claim if is_gap(version.circle, version.start) { wins_a_promise(version) }
  claim if wins_a_promise(version) { has_gap(version.circle) }
}

// If the first one's promise would close the last gap, the second one's leaves another.
spec fn cautious_week(circle: Circle, start: Neighbor) -> Week {
  (version, next) = (Telling { circle, start }, next_quarreler(circle, start))
  if circle.harm() == 2 { return Week { version, promised: [start, next] } }
  first = Week { version, promised: [start] }
  if has_gap(first.outcome()) { first } else { Week { version, promised: [next] } }
}

proof fn caution_is_safe(circle: Circle, start: Neighbor) {
  require is_gap(circle, start)

  spec week = cautious_week(circle, start)
  claim could_pass(week) and circle.harm() >= 2
  claim week.outcome().harm() == if circle.harm() == 2 { 0 } else { circle.harm() - 1 }
  claim if circle.harm() > 2 { has_gap(week.outcome()) } by {
    cases start
    cases next_quarreler(circle, start)
  }
}
