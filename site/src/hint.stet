// What to do next, from wherever the wheel points.
import ./captions { names }
import ./mediation { Mediation, Week, could_pass }
import ./neighbors { Neighbor }
import ./planner { Planner, can_turn_kind, finishes, hopeless }

part proofs/hint

// Tell the version that begins with `start` at the doors, and let the week pass.
pub data Steps { start: Neighbor, doors: List<Neighbor>, done_in_week: Int }

pub fn hint(talks: Mediation, found: Steps?, showing: Neighbor) -> Text {
  steps = found
    else return "Undo a knock. Somebody has to stay in the quarrel, to share the blame next week."
  again = if talks.week.promised.is_empty() { "" } else { " again" }
  words = if begin_with(talks, steps, showing) is some(start) {
    "Begin with {start.title}{again}, and call on {names(steps.doors)}."
  } else if steps.doors.is_empty() {
    "Let the week pass."
  } else {
    "Call on {names(steps.doors)}."
  }

  "{words} You can be done in week {steps.done_in_week}."
}

// Where the hint says to turn the wheel, if it does.
fn begin_with(talks: Mediation, steps: Steps, showing: Neighbor) -> Neighbor? {
  is_astray = showing != steps.start and not steps.doors.is_empty()
  if talks.week.promised.is_empty() or is_astray { steps.start } else { none }
}

// This takes a search, which turning the wheel doesn't repeat.
pub fn next_steps(talks: Mediation) -> Steps? {
  // Wherever the wheel points, the steps finish this week, and leave a circle that can be kind in
  // the week that they give.
  claim every showing: Neighbor {
    if result is some(steps) {
      after = followed(talks, showing, steps)
      after.past.size == talks.past.size + 1
        and after.week.promised.is_empty()
        and finishes(after.past[talks.past.size], talks.week)
        and can_turn_kind(after.circle(), steps.done_in_week - after.past.size)
    }
  }

  // There are steps whenever there's a way, and no way is quicker.
  claim if result is some(steps) { 0 < steps.done_in_week - talks.past.size < hopeless }
  claim every week: Week {
    every rest in 0..hopeless - 1 {
      if finishes(week, talks.week) and can_turn_kind(week.outcome(), rest) {
        result is some(steps) and steps.done_in_week <= talks.past.size + 1 + rest
      }
    }
  }

  var planner = Planner()
  plan = try planner.plan(talks.week)
  steps = Steps {
    start: plan.week.version.start,
    doors: plan.week.promised.filter(door => not talks.week.promised.has(door)),
    done_in_week: talks.past.size + plan.weeks,
  }

  prove every showing: Neighbor { leads_to(talks, showing, steps, plan.week) }
  steps
}
