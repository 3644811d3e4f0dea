import ./captions { names }
import ./mediation { Mediation }
import ./planner { Planner }

pub fn hint(talks: Mediation) -> Text {
  var planner = Planner()
  plan = planner.plan(talks.week)
    else return "Undo a knock. Somebody has to stay in the quarrel, to share the blame next week."
  doors = plan.week.promised.filter(door => not talks.week.promised.has(door))
  step = if talks.week.promised.is_empty() {
    "Begin with {plan.week.version.start.title}, and call on {names(doors)}."
  } else if doors.is_empty() {
    "Let the week pass."
  } else {
    "Call on {names(doors)}."
  }

  "{step} You can be done in week {talks.past.size + plan.weeks}."
}
