// Finds the quickest way to turn a circle kind. Habits only ever soften, so a quarrel has at most
// 729 circles, and the search never comes back to one.
import ./circle { Circle }
import ./mediation { Week }
import ./neighbors { Neighbor }
import ./telling { Telling }
import ./verdict { hear }

// What to do this week, and how many weeks it all takes, counting this one.
pub data Plan { week: Week, weeks: Int }

pub type Planner { known: Map<Circle, Int> }

// Stands for a circle that can't be turned kind. No game lasts more than twelve weeks.
const hopeless = 99

pub fn Planner.new() -> Planner { Planner { known: Map() } }

// The best way to go on from a week that may have begun. It's none if every way breaks the circle.
pub fn Planner.plan(edit self, so_far: Week) -> Plan? {
  var best: Plan? = none
  for week in ways_to_finish(so_far) {
    weeks = 1 + @weeks_needed(week.outcome())
    if weeks < (best?.weeks else hopeless) { best = Plan { week, weeks } }
  }

  best
}

fn Planner.weeks_needed(edit self, circle: Circle) -> Int {
  if circle.ending() is some(:kind) { return 0 }
  if @known.get(circle) is some(weeks) { return weeks }
  weeks = @plan(Week { version: Telling { circle, start: :agnes } })?.weeks else hopeless
  @known[circle] = weeks
  weeks
}

fn ways_to_finish(so_far: Week) -> List<Week> {
  if not so_far.promised.is_empty() { return rounds(so_far) }

  // To begin with a kindness blames the same people as to begin with the next harm.
  so_far.version.circle.quarrelers()
    .flat_map(start => rounds(Week { version: Telling { ..so_far.version, start } }))
    .filter(week => not week.promised.is_empty())
}

// The week with every choice of further doors that would open to its version.
fn rounds(so_far: Week) -> List<Week> {
  var found: List<Week> = [so_far]
  for door in Neighbor.all {
    if so_far.promised.has(door) or hear(so_far.version, door) != :softens { continue }
    found = found.map(week => Week { ..week, promised: week.promised + [door] }) + found
  }

  found
}
