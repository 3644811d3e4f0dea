import ./quarrels { Quarrel }

test "a hint names the beginning again only if the wheel has left it, and there are doors to go" {
  var talks = Mediation(Quarrel.short_fuses.circle())
  for door in [Neighbor.agnes, :boris, :dev] { expect talks.knock(:agnes, door) }
  expect hint(talks, next_steps(talks), :agnes) == "Call on Edie. You can be done in week 2."
  expect hint(talks, next_steps(talks), :cleo)
    == "Begin with Agnes again, and call on Edie. You can be done in week 2."

  expect talks.knock(:agnes, :edie)
  for showing in Neighbor.all {
    expect hint(talks, next_steps(talks), showing)
      == "Let the week pass. You can be done in week 2."
  }
}
