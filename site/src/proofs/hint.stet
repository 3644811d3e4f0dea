// Why doing just what the hints say turns the circle kind in the week that they give.
part of hint

// Once a hint has been followed, either the circle is kind in the week that it gave, or that week
// is still to come and the next hint gives it too.
pub proof fn hints_keep_their_word(talks: Mediation, showing: Neighbor) {
  claim if next_steps(talks) is some(steps) {
    after = followed(talks, showing, steps)
    if after.past.size == steps.done_in_week {
      after.circle().ending() is some(:kind)
    } else {
      talks.past.size < after.past.size < steps.done_in_week
        and next_steps(after)?.done_in_week == steps.done_in_week
    }
  }

  steps = next_steps(talks) else return
  after = followed(talks, showing, steps)
  if after.past.size == steps.done_in_week { return }
  prove next_steps(after) is some(later) and later.done_in_week <= steps.done_in_week

  // If the next hint gave an earlier week, this one would have missed a quicker way.
  next = next_steps(after) else return
  second = followed(after, showing, next).past[after.past.size]
  prove can_turn_kind(second.outcome(), next.done_in_week - after.past.size - 1)
  prove can_turn_kind(after.past[talks.past.size].outcome(), next.done_in_week - after.past.size)
}

// The game after doing just what the steps say, by the rules that the page plays by.
fn followed(talks: Mediation, showing: Neighbor, steps: Steps) -> Mediation {
  claim every week: Week {
    if leads_to(talks, showing, steps, week) {
      result.past.size == talks.past.size + 1
        and result.circle() == week.outcome()
        and result.week.promised.is_empty()
        and finishes(result.past[talks.past.size], talks.week)
    }
  }

  claim never panics
  claim terminates

  var after = copy talks
  for index, door in steps.doors {
    invariant after.past == talks.past and after.circle() == talks.circle()
    invariant every week: Week {
      if leads_to(talks, showing, steps, week) {
        adds(talks.week, steps.doors[..index], after.week)
          and (after.week.promised.is_empty() or after.week.version == week.version)
      }
    }

    _ = after.knock(begin_with(talks, steps, showing) else showing, door)
  }

  prove every week: Week {
    if leads_to(talks, showing, steps, week) {
      finishes(after.week, talks.week) and after.week.outcome() == week.outcome()
    }
  } by {
    if leads_to(talks, showing, steps, week) { prove after.week.promised.has(week.promised[0]) }
  }

  _ = after.end_week()
  after
}

// Whether `week` is a way to finish, with just the steps' doors and the version that they'd hear.
spec fn leads_to(talks: Mediation, showing: Neighbor, steps: Steps, week: Week) -> Bool {
  finishes(week, talks.week)
    and (steps.doors.is_empty()
      or week.version.start == (begin_with(talks, steps, showing) else showing))
    and adds(talks.week, steps.doors, week)
}

// Whether the promises in `week` are just those so far, and those at the doors.
spec fn adds(so_far: Week, doors: [Neighbor], week: Week) -> Bool {
  every who: Neighbor {
    week.promised.has(who) == (so_far.promised.has(who) or doors.has(who))
  }
}
