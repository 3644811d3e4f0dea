import ./quarrels { Quarrel }

fn usual_week(start: Neighbor) -> Telling { Telling { circle: Quarrel.usual_week.circle(), start } }

test "a telling that starts on Friday runs on into the next week" {
  scenes = usual_week(:edie).scenes()
  expect scenes.map(scene => scene.deed.doer) == [:edie, :fitz, :agnes, :boris, :cleo, :dev]
  expect scenes.map(scene => scene.reading())
    == [:attack, :attack, :attack, :revenge, :revenge, :patience]
}

test "the same act is an attack, patience or revenge, by what comes before it" {
  expect usual_week(:dev).scene(:dev).reading() == :attack

  var telling = usual_week(:boris)
  expect telling.scene(:dev).reading() == :patience

  telling.circle.conducts[Int(Neighbor.boris)] = :petty
  expect telling.scene(:dev).reading() == :revenge
}

test "a kindness provokes nobody" {
  var telling = usual_week(:agnes)
  telling.circle.conducts[Int(Neighbor.agnes)] = :kind
  expect telling.scene(:agnes).reading() == :kindness
  expect telling.scene(:cleo).reading() == :attack
}

test "someone who's harmed several times is judged against the worst, and the earliest on a tie" {
  circle = Circle {
    targets: [:fitz, :fitz, :fitz, :fitz, :fitz, :agnes],
    conducts: [:petty, :cruel, :cruel, :petty, :petty, :petty],
  }

  scenes = Neighbor.all.map(start => Telling { circle, start }.scene(:fitz))
  expect scenes.filter_map(scene => scene.provocation?.doer) == [:boris, :boris, :cleo, :dev, :edie]
  expect scenes.map(scene => scene.reading())
    == [:patience, :patience, :patience, :revenge, :revenge, :attack]
}

test "a tie goes to the harm that's told first, and not to the first in the week" {
  circle = Circle { targets: [:boris, :cleo, :dev, :edie, :fitz, :boris], conducts: [:petty; 6] }
  expect Telling { circle, start: :fitz }.scene(:boris).provocation?.doer is some(:fitz)
}
