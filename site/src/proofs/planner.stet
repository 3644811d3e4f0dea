// Why the planner's search leaves out no way of playing a week.
part of planner

// The same version, with perhaps some more promises.
spec fn adds_to(week: Week, so_far: Week) -> Bool {
  is_fair(week)
    and week.version == so_far.version
    and every door in so_far.promised { week.promised.has(door) }
}

// `round` has just the promises of `week` at the doors before `seat`, and none added after those.
spec fn matches_up_to(seat: Int, round: Week, week: Week, so_far: Week) -> Bool {
  every door: Neighbor {
    round.promised.has(door)
      == if Int(door) < seat { week.promised.has(door) } else { so_far.promised.has(door) }
  }
}

spec fn has_outcome(ways: [Week], week: Week) -> Bool {
  any way in ways { way.outcome() == week.outcome() }
}

// The same deeds, told from the first one that does harm.
spec fn from_first_harm(version: Telling) -> Telling {
  later = Neighbor.all.first_where(
    who => Int(who) >= Int(version.start) and does_harm(version.circle, who)
  )
  earliest = Neighbor.all.first_where(who => does_harm(version.circle, who))
  Telling { ..version, start: later else earliest else version.start }
}

proof fn kindness_can_be_skipped(version: Telling) {
  claim every who: Neighbor { hear(from_first_harm(version), who) == hear(version, who) }
  claim every who: Neighbor {
    if does_harm(version.circle, who) { does_harm(version.circle, from_first_harm(version).start) }
  }
}

// Any week could have been played from its first harm, to the same effect.
proof fn has_twin_from_first_harm(week: Week) {
  require could_pass(week)

  spec twin = Week { ..week, version: from_first_harm(week.version) }
  claim could_pass(twin) and does_harm(week.version.circle, twin.version.start)
  claim twin.outcome() == week.outcome()

  kindness_can_be_skipped(week.version)
}

proof fn finds_outcome(ways: [Week], week: Week, so_far: Week) {
  require any way in ways {
    way.version == week.version and matches_up_to(6, way, week, so_far)
  }

  claim has_outcome(ways, week)
}
