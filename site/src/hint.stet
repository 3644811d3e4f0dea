// What to do next, from wherever the wheel points.
import ./captions { names }
import ./mediation { Mediation, Week, could_pass }
import ./neighbors { Neighbor }
import ./planner { Planner, can_turn_kind, finishes, hopeless }

part proofs/hint

// Turn the wheel if there's a beginning, call at the doors, and let the week pass.
data Steps { begin_with: Neighbor?, doors: List<Neighbor>, done_in_week: Int }

pub fn hint(talks: Mediation, showing: Neighbor) -> Text {
  steps = next_steps(talks, showing)
    else return "Undo a knock. Somebody has to stay in the quarrel, to share the blame next week."
  again = if talks.week.promised.is_empty() { "" } else { " again" }
  words = if steps.begin_with is some(start) {
    "Begin with {start.title}{again}, and call on {names(steps.doors)}."
  } else if steps.doors.is_empty() {
    "Let the week pass."
  } else {
    "Call on {names(steps.doors)}."
  }

  "{words} You can be done in week {steps.done_in_week}."
}

fn next_steps(talks: Mediation, showing: Neighbor) -> Steps? {
  // Wherever the wheel points, the steps finish this week, and leave a circle that can be kind in
  // the week that they give.
  claim if result is some(steps) {
    after = followed(talks, showing, steps)
    after.past.size == talks.past.size + 1
      and after.week.promised.is_empty()
      and finishes(after.past[talks.past.size], talks.week)
      and can_turn_kind(after.circle(), steps.done_in_week - after.past.size)
  }

  // There are steps whenever there's a way, and no way is quicker.
  claim if result is some(steps) { 0 < steps.done_in_week - talks.past.size < hopeless }
  claim every week: Week {
    every rest in 0..hopeless - 1 {
      if finishes(week, talks.week) and can_turn_kind(week.outcome(), rest) {
        result is some(steps) and steps.done_in_week <= talks.past.size + 1 + rest
      }
    }
  }

  var planner = Planner()
  plan = try planner.plan(talks.week)
  start = plan.week.version.start
  doors = plan.week.promised.filter(door => not talks.week.promised.has(door))
  names_start = talks.week.promised.is_empty() or (showing != start and not doors.is_empty())
  steps = Steps {
    begin_with: if names_start { start } else { none },
    doors,
    done_in_week: talks.past.size + plan.weeks,
  }

  prove leads_to(talks, showing, steps, plan.week)
  steps
}
