// What to do next, from wherever the wheel points.
import ./captions { names }
import ./mediation { Mediation }
import ./neighbors { Neighbor }
import ./planner { Planner }

// Turn the wheel if there's a beginning, call at the doors, and let the week pass.
data Steps { begin_with: Neighbor?, doors: List<Neighbor>, done_in_week: Int }

pub fn hint(talks: Mediation, showing: Neighbor) -> Text {
  steps = next_steps(talks, showing)
    else return "Undo a knock. Somebody has to stay in the quarrel, to share the blame next week."
  again = if talks.week.promised.is_empty() { "" } else { " again" }
  words = if steps.begin_with is some(start) {
    "Begin with {start.title}{again}, and call on {names(steps.doors)}."
  } else if steps.doors.is_empty() {
    "Let the week pass."
  } else {
    "Call on {names(steps.doors)}."
  }

  "{words} You can be done in week {steps.done_in_week}."
}

fn next_steps(talks: Mediation, showing: Neighbor) -> Steps? {
  var planner = Planner()
  plan = try planner.plan(talks.week)
  start = plan.week.version.start
  doors = plan.week.promised.filter(door => not talks.week.promised.has(door))
  names_start = talks.week.promised.is_empty() or (showing != start and not doors.is_empty())
  Steps {
    begin_with: if names_start { start } else { none },
    doors,
    done_in_week: talks.past.size + plan.weeks,
  }
}
