import ./quarrels { Quarrel, the_four }

fn play_week(edit mediation: Mediation, start: Neighbor, doors: [Neighbor]) {
  for door in doors { expect mediation.knock(start, door) }
  expect mediation.end_week()
}

test "a promise is kept only when the week ends, and knocking twice wins just one" {
  var mediation = Mediation(Quarrel.usual_week.circle())
  expect not mediation.end_week()
  expect mediation.knock(:agnes, :boris)
  expect not mediation.knock(:agnes, :boris)
  expect mediation.circle().deed(:boris).conduct == :cruel
  expect mediation.end_week()
  expect mediation.circle().deed(:boris).conduct == :petty
}

test "a second version can't be told in the same week" {
  var mediation = Mediation(Quarrel.usual_week.circle())
  expect not mediation.knock(:agnes, :cleo)
  expect mediation.knock(:cleo, :cleo)
  expect not mediation.knock(:agnes, :agnes)
}

test "a second version is answered, but wins no promise and takes none back" {
  var mediation = Mediation(Quarrel.usual_week.circle())
  expect mediation.answer(:boris, :cleo) == :promises
  expect mediation.knock(:agnes, :agnes)
  expect Neighbor.all.map(door => mediation.answer(:boris, door)) == [
    :has_promised, :compares_notes, :compares_notes, :feels_justified, :compares_notes,
    :feels_justified,
  ]
  expect mediation.answer(:agnes, :boris) == :promises
}

test "the circle turns kind if the last ones soften together, and breaks if one is left" {
  var mediation = Mediation(Quarrel.usual_week.circle())
  play_week(edit mediation, :agnes, [:agnes, :boris, :edie])
  play_week(edit mediation, :fitz, [:fitz, :boris, :cleo])
  expect mediation.circle().ending() is none

  var hasty = copy mediation
  play_week(edit hasty, :dev, [:dev])
  expect hasty.circle().ending() == some(:broken([:fitz]))

  play_week(edit mediation, :dev, [:dev, :fitz])
  expect mediation.circle().ending() is some(:kind)
  expect mediation.past.size == 3
}

test "the circle breaks with several left, if every version would blame just one of them" {
  targets: [Neighbor; 6] = [:boris, :agnes, :agnes, :agnes, :agnes, :agnes]
  var mediation = Mediation(Circle { targets, conducts: [:petty; 6] })
  play_week(edit mediation, :agnes, [:cleo, :dev, :edie])
  expect mediation.circle().ending() is none

  play_week(edit mediation, :agnes, [:fitz])
  expect mediation.circle().ending() == some(:broken([:agnes, :boris]))
  expect mediation.week.version.scene(:boris).reading() == :revenge
}

// Each week's beginning and doors, worked out apart from the hints.
fn quickest_game(quarrel: Quarrel) -> List<(Neighbor, List<Neighbor>)> {
  match quarrel {
    :usual_week => [
      (:agnes, [:agnes, :boris, :edie]),
      (:dev, [:dev, :fitz, :boris]),
      (:dev, [:fitz, :cleo]),
    ]
    :short_fuses => [
      (:agnes, [:agnes, :boris, :dev, :edie]),
      (:dev, [:dev, :edie, :fitz, :boris, :cleo]),
    ]
    :bad_blood => [
      (:boris, [:boris, :cleo, :edie]),
      (:dev, [:dev, :agnes, :cleo]),
      (:boris, [:boris, :fitz, :agnes]),
    ]
    :long_grudge => [
      (:edie, [:edie, :agnes]),
      (:edie, [:edie, :agnes]),
      (:cleo, [:cleo, :dev, :fitz, :boris]),
      (:cleo, [:cleo, :fitz, :boris]),
    ]
    :homemade(_) => panic("only the four were worked out by hand")
  }
}

test "each quarrel can be turned kind in its par" {
  quarrel = the_four[each(0..the_four.size)]
  var mediation = Mediation(quarrel.circle())
  for (start, doors) in quickest_game(quarrel) { play_week(edit mediation, start, doors) }

  expect mediation.circle().ending() is some(:kind)
  expect mediation.past.size == quarrel.par()
}
