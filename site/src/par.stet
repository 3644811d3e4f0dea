// No game beats its quarrel's par. For the four, this goes through every way of playing, and owes
// nothing to the search that gives the hints. A homemade quarrel's par comes from that search.
import ./circle { Circle, does_harm }
import ./mediation { Mediation, Week, could_pass }
import ./neighbors { Neighbor }
import ./planner { can_turn_kind, counts_real_games }
import ./quarrels { Quarrel }
import ./telling { Telling }
import ./verdict { looks_unprovoked }

// Whether a game can take this long to turn the quarrel kind.
pub fn is_possible_result(quarrel: Quarrel, weeks: Int) -> Bool {
  claim if result { 2 <= quarrel.par() <= weeks <= 11 }
  claim if weeks == quarrel.par() { result }

  proof one_week_is_too_few(quarrel)
  quarrel.par() <= weeks < quarrel.circle().harm()
}

pub proof fn par_is_never_beaten(quarrel: Quarrel, talks: Mediation) {
  require talks.opening() == quarrel.circle() and talks.circle().ending() is some(:kind)
  claim talks.past.size >= quarrel.par()
  claim is_possible_result(quarrel, talks.past.size)

  past = talks.past
  if quarrel is :homemade(_) {
    counts_real_games(talks, 0)
  } else if past.size == 2 and quarrel.par() > 2 {
    two_weeks_are_too_few(quarrel, past[0], past[1])
  } else if past.size == 3 and quarrel.par() > 3 {
    three_weeks_are_too_few(past[0], past[1], past[2])
  }
}

// Each of the four has a game written out here, and the search finds one for the rest.
pub proof fn par_can_be_reached(quarrel: Quarrel) {
  claim can_turn_kind(quarrel.circle(), quarrel.par())

  opening = quarrel.circle()
  if quarrel is :usual_week {
    first = week_of(opening, :agnes, [:agnes, :boris, :edie])
    second = week_of(first.outcome(), :dev, [:dev, :fitz, :boris])
    leads_to_kindness(week_of(second.outcome(), :dev, [:fitz, :cleo]), 1)
    leads_to_kindness(second, 2)
    leads_to_kindness(first, 3)
  } else if quarrel is :short_fuses {
    first = week_of(opening, :agnes, [:agnes, :boris, :dev, :edie])
    leads_to_kindness(week_of(first.outcome(), :dev, [:dev, :edie, :fitz, :boris, :cleo]), 1)
    leads_to_kindness(first, 2)  // Each game is followed back to its first week.
  } else if quarrel is :bad_blood {
    first = week_of(opening, :boris, [:boris, :cleo, :edie])
    second = week_of(first.outcome(), :dev, [:dev, :agnes, :cleo])
    leads_to_kindness(week_of(second.outcome(), :boris, [:boris, :fitz, :agnes]), 1)
    leads_to_kindness(second, 2)
    leads_to_kindness(first, 3)
  } else if quarrel is :long_grudge {
    first = week_of(opening, :edie, [:edie, :agnes])
    second = week_of(first.outcome(), :edie, [:edie, :agnes])
    third = week_of(second.outcome(), :cleo, [:cleo, :dev, :fitz, :boris])
    leads_to_kindness(week_of(third.outcome(), :cleo, [:cleo, :fitz, :boris]), 1)
    leads_to_kindness(third, 2)
    leads_to_kindness(second, 3)
    leads_to_kindness(first, 4)
  }
}

spec fn week_of(circle: Circle, start: Neighbor, promised: List<Neighbor>) -> Week {
  Week { version: Telling { circle, start }, promised }
}

proof fn leads_to_kindness(week: Week, weeks: Int) {
  require weeks > 0 and could_pass(week) and can_turn_kind(week.outcome(), weeks - 1)
  claim can_turn_kind(week.version.circle, weeks)
}

// Whoever comes first provokes somebody, who then feels justified.
proof fn one_week_is_too_few(quarrel: Quarrel) {
  claim quarrel.par() >= 2

  circle = quarrel.circle()
  prove every week: Week {
    if week.version.circle == circle and could_pass(week) {
      does_harm(week.outcome(), circle.deed(week.version.start).target)
    }
  }

  prove not can_turn_kind(circle, 1)
}

proof fn two_weeks_are_too_few(quarrel: Quarrel, first: Week, second: Week) {
  require quarrel is not :homemade(_)
  require quarrel.par() > 2 and first.version.circle == quarrel.circle()
  require could_pass(first) and follows(second, first)
  claim second.outcome().harm() > 0 by {
    cases quarrel
    cases first.version.start
    cases second.version.start
  }

  // Each step of softening takes a version that blames them. This spares the prover from trying
  // every choice of doors.
  prove every who: Neighbor {
    second.outcome().deed(who).conduct.harm
      >= first.version.circle.deed(who).conduct.harm - hearings(first, who) - hearings(second, who)
  }
}

spec fn hearings(week: Week, who: Neighbor) -> Int {
  if looks_unprovoked(week.version, who) { 1 } else { 0 }
}

// The Long Grudge's circle is written out, which keeps this search within the prover's limit.
proof fn three_weeks_are_too_few(first: Week, second: Week, third: Week) {
  require first.version.circle == Circle {
    targets: [:boris, :cleo, :edie, :agnes, :fitz, :dev],
    conducts: [:cruel, :cruel, :cruel, :petty, :cruel, :cruel],
  }

  require could_pass(first) and follows(second, first) and follows(third, second)
  claim third.outcome().harm() > 0 by {
    cases first.version.start
    cases second.version.start
    cases third.version.start
  }
}

spec fn follows(week: Week, before: Week) -> Bool {
  could_pass(week) and week.version.circle == before.outcome()
}
