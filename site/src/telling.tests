import ./quarrels { Quarrel }

fn usual_week(start: Neighbor) -> Telling { Telling { circle: Quarrel.usual_week.circle(), start } }

test "a telling that starts on Friday runs on into the next week" {
  scenes = usual_week(:edie).scenes()
  expect scenes.map(scene => scene.deed.doer) == [:edie, :fitz, :agnes, :boris, :cleo, :dev]
  expect scenes.map(scene => scene.reading())
    == [:attack, :attack, :attack, :revenge, :revenge, :patience]
}

test "the same act is an attack, patience or revenge, by what comes before it" {
  expect usual_week(:dev).scene(:dev).reading() == :attack

  var telling = usual_week(:boris)
  expect telling.scene(:dev).reading() == :patience

  telling.circle.conducts[Int(Neighbor.boris)] = :petty
  expect telling.scene(:dev).reading() == :revenge
}

test "a kindness provokes nobody" {
  var telling = usual_week(:agnes)
  telling.circle.conducts[Int(Neighbor.agnes)] = :kind
  expect telling.scene(:agnes).reading() == :kindness
  expect telling.scene(:cleo).reading() == :attack
}
