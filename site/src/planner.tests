import ./circle { Conduct }
import ./quarrels { Quarrel, the_four }

test "each quarrel's par is the fewest weeks that it can take" {
  for quarrel in the_four {
    var planner = Planner()
    expect planner.weeks_needed(quarrel.circle()) == quarrel.par()
  }
}

test "a circle that hasn't broken can always be turned kind" {
  set_time_limit(120s)
  for quarrel in the_four {
    var planner = Planner(), circle = quarrel.circle()
    for number in 0..729 {
      for seat in 0..6 {
        circle.conducts[seat] = Conduct.all[number / 3.pow(seat) % 3]
      }

      expect (planner.weeks_needed(circle) == hopeless) == (circle.quarrelers().size == 1)
    }
  }
}

test "par is found when several pick on one" {
  targets: [Neighbor; 6] = [:boris, :agnes, :agnes, :agnes, :agnes, :agnes]
  var circle = Circle { targets, conducts: [:petty; 6] }
  expect fewest_weeks(circle) == 2
  circle.conducts[0] = :cruel
  expect fewest_weeks(circle) == 3
}
