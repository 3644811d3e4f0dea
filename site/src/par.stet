// No game beats its quarrel's par. For the four, this goes through every way of playing, and owes
// nothing to the search that gives the hints. A homemade quarrel's par comes from that search.
import ./mediation { Mediation, Week, could_pass }
import ./planner { counts_real_games }
import ./quarrels { Quarrel }

// Whether a game can take this long to turn the quarrel kind.
pub fn is_possible_result(quarrel: Quarrel, weeks: Int) -> Bool {
  claim if result { 2 <= quarrel.par() <= weeks <= 11 }
  claim if weeks == quarrel.par() { result }

  quarrel.par() <= weeks < quarrel.circle().harm()
}

pub proof fn par_is_never_beaten(quarrel: Quarrel, talks: Mediation) {
  require talks.opening() == quarrel.circle() and talks.circle().ending() is some(:kind)
  claim talks.past.size >= quarrel.par()
  claim is_possible_result(quarrel, talks.past.size)

  past = talks.past
  if quarrel is :homemade(_) {
    counts_real_games(talks, 0)
  } else if past.size == 2 and quarrel.par() > 2 {
    two_weeks_are_too_few(quarrel, past[0], past[1])
  } else if past.size == 3 and quarrel.par() > 3 {
    three_weeks_are_too_few(quarrel, past[0], past[1], past[2])
  }
}

proof fn two_weeks_are_too_few(quarrel: Quarrel, first: Week, second: Week) {
  require quarrel is not :homemade(_)
  require quarrel.par() > 2 and first.version.circle == quarrel.circle()
  require could_pass(first) and follows(second, first)
  claim second.outcome().harm() > 0 by {
    cases quarrel
    cases first.version.start
    cases second.version.start
  }
}

proof fn three_weeks_are_too_few(quarrel: Quarrel, first: Week, second: Week, third: Week) {
  require quarrel is not :homemade(_)
  require quarrel.par() > 3 and first.version.circle == quarrel.circle()
  require could_pass(first) and follows(second, first) and follows(third, second)
  claim third.outcome().harm() > 0 by {
    cases first.version.start
    cases second.version.start
    cases third.version.start
  }
}

spec fn follows(week: Week, before: Week) -> Bool {
  could_pass(week) and week.version.circle == before.outcome()
}
