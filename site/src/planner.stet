// Finds the quickest way to turn a circle kind. Habits only ever soften, so a quarrel has at most
// 729 circles, and the search never comes back to one.
import ./circle { Circle, does_harm }
import ./mediation { Mediation, Week, could_pass, is_fair }
import ./neighbors { Neighbor }
import ./telling { Telling }
import ./verdict { hear, wins_a_promise }

part proofs/planner
part proofs/never_stuck

// What to do this week, and how many weeks it all takes, counting this one.
pub data Plan { week: Week, weeks: Int }

pub type Planner { known: Map<Circle, Int> }
  claim every circle, weeks in @known { is_fewest(circle, weeks) }

// Stands for a circle that can't be turned kind. No game lasts more than twelve weeks.
pub const hopeless = 99

pub fn Planner.new() -> Planner { Planner { known: Map() } }

// A circle's par.
pub fn fewest_weeks(circle: Circle) -> Int {
  proved require circle.ending() is none

  // It can be turned kind in exactly this many weeks, and never sooner.
  claim can_turn_kind(circle, result) and 0 < result < circle.harm()
  claim every fewer in 0..result { not can_turn_kind(circle, fewer) }

  proof is_never_stuck(circle)
  var planner = Planner()
  planner.weeks_needed(circle)
}

// The best way to go on from a week that may have begun. It's none if every way breaks the circle.
pub fn Planner.plan(edit self, so_far: Week) -> Plan? {
  proved require is_fair(so_far)
  decreases (so_far.version.circle.harm(), 0)
  claim terminates

  // The plan can be played, and takes as long as it says.
  claim if result is some(plan) {
    finishes(plan.week, so_far)
      and 0 < plan.weeks < hopeless
      and can_turn_kind(plan.week.outcome(), plan.weeks - 1)
  }

  // No way of going on is quicker.
  claim every week: Week {
    every rest in 0..(result?.weeks else hopeless) - 1 {
      if finishes(week, so_far) { not can_turn_kind(week.outcome(), rest) }
    }
  }

  var best: Plan? = none
  ways = ways_to_finish(so_far)
  for index, week in ways {
    invariant every way in ways[..index] {
      every rest in 0..(best?.weeks else hopeless) - 1 { not can_turn_kind(way.outcome(), rest) }
    }

    weeks = 1 + @weeks_needed(week.outcome())
    if weeks < (best?.weeks else hopeless) { best = Plan { week, weeks } }
  }

  best
}

fn Planner.weeks_needed(edit self, circle: Circle) -> Int {
  decreases (circle.harm(), 1)
  claim is_fewest(circle, result)

  if circle.harm() == 0 { return 0 }
  if @known.get(circle) is some(weeks) { return weeks }
  weeks = @plan(Week { version: Telling { circle, start: :agnes } })?.weeks else hopeless
  @known[circle] = weeks
  weeks
}

fn ways_to_finish(so_far: Week) -> List<Week> {
  proved require is_fair(so_far)

  // It offers only what can be played, and leaves out no circle that the week could end in.
  claim every week in result { finishes(week, so_far) }
  claim every week: Week {
    if finishes(week, so_far) { has_outcome(result, week) }
  }

  if so_far.promised.is_empty() { return fresh_weeks(so_far.version.circle) }
  ways = rounds(so_far)
  prove every week: Week {
    if finishes(week, so_far) { has_outcome(ways, week) }
  } by {
    finds_outcome(ways, week, so_far)
  }

  ways
}

// To begin with a kindness blames the same people as to begin with the next harm.
fn fresh_weeks(circle: Circle) -> List<Week> {
  claim every week in result { could_pass(week) and week.version.circle == circle }
  claim every week: Week {
    if could_pass(week) and week.version.circle == circle { has_outcome(result, week) }
  } by {
    has_twin_from_first_harm(week)
  }

  var ways = List<Week>()
  starts = circle.quarrelers()
  for index, start in starts {
    invariant every week: Week {
      if could_pass(week)
          and week.version.circle == circle
          and starts[..index].has(week.version.start) {
        has_outcome(ways, week)
      }
    }

    untold = Week { version: Telling { circle, start } }
    found = rounds(untold).filter(week => not week.promised.is_empty())
    prove every week: Week {
      if could_pass(week) and week.version == untold.version { has_outcome(found, week) }
    } by {
      prove week.promised.has(week.promised[0])
      finds_outcome(found, week, untold)
    }

    ways += found
  }

  ways
}

// The week with every choice of further doors that would open to its version.
fn rounds(so_far: Week) -> List<Week> {
  proved require is_fair(so_far)
  claim every week in result { adds_to(week, so_far) }
  claim every week: Week {
    if adds_to(week, so_far) {
      any round in result { matches_up_to(6, round, week, so_far) }
    }
  }

  var found: List<Week> = [so_far]
  for seat, door in Neighbor.all {
    invariant every week in found {
      adds_to(week, so_far) and matches_up_to(seat, week, week, so_far)
    }

    invariant every week: Week {
      if adds_to(week, so_far) {
        any round in found { matches_up_to(seat, round, week, so_far) }
      }
    }

    if so_far.promised.has(door) or hear(so_far.version, door) != :softens { continue }
    found = found.map(week => Week { ..week, promised: week.promised + [door] }) + found
  }

  found
}

// Whether `week` can be reached from `so_far` by knocking, and can then pass.
pub spec fn finishes(week: Week, so_far: Week) -> Bool {
  could_pass(week)
    and week.version.circle == so_far.version.circle
    and every door in so_far.promised { week.version == so_far.version and week.promised.has(door) }
}

// Whether some way of playing turns the circle kind in exactly this many weeks.
pub spec fn can_turn_kind(circle: Circle, weeks: Int) -> Bool {
  if weeks <= 0 { return weeks == 0 and circle.harm() == 0 }
  any week: Week {
    week.version.circle == circle and could_pass(week) and can_turn_kind(week.outcome(), weeks - 1)
  }
}

// The search's claims are about real games: one that has turned kind is among the ways above.
pub proof fn counts_real_games(talks: Mediation, from: Int) {
  require 0 <= from < talks.past.size and talks.circle().ending() is some(:kind)
  decreases talks.past.size - from
  claim can_turn_kind(talks.past[from].version.circle, talks.past.size - from)

  if from + 1 < talks.past.size { counts_real_games(talks, from + 1) }
}

// It can be done in this many weeks, unless that's `hopeless`, and it can't be done in fewer.
pub spec fn is_fewest(circle: Circle, weeks: Int) -> Bool {
  (weeks == hopeless or can_turn_kind(circle, weeks))
    and 0 <= weeks <= hopeless
    and every fewer in 0..weeks { not can_turn_kind(circle, fewer) }
}
