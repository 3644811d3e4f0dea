import ./quarrels { the_four }

fn listed(progress: Progress) -> Text {
  progress.collection().map(quarrel => quarrel.key()).join(" ")
}

test "only homemade quarrels with a move or a medal are collected, last opened first" {
  var progress = Progress()
  progress.add(:knock(:agnes, :agnes))
  expect listed(progress) == "" and progress.last_homemade() is none

  for quarrel in [Quarrel.homemade("baaaaa"), :homemade("cCdaaa"), :homemade("Baaaaa")] {
    progress.open(quarrel)
    progress.add(:knock(:agnes, :agnes))
  }

  progress.open(:homemade("cCdaaa"))
  expect listed(progress) == "cCdaaa Baaaaa baaaaa"
  progress.undo()
  progress.open(:homemade("bcdefb"))
  progress.open(:bad_blood)
  expect listed(progress) == "Baaaaa baaaaa"
  expect progress.last_homemade() == Quarrel.homemade("bcdefb")
}

test "refused moves, impossible medals and unknown names aren't collected" {
  progress = json.decode<Progress>(
    `{"recent":["bcdefa","cDfabE","Baaaaa"],"casefiles":{"bcdefa":{"best_weeks":3},"cDfabE":{"best_weeks":3},"Baaaaa":{"moves":["end_week"],"best_weeks":2},"baaaaa":{"best_weeks":2}}}`
  )
  expect listed(progress) == "baaaaa" and progress.best_weeks(:usual_week) is none
  expect progress.last_homemade() == Quarrel.homemade("Baaaaa")
}

// The homemade ones differ only by a capital, or by one letter from one of the four.
const shelf: [Quarrel; 4] = [
  the_four[0],
  :homemade("cdfabE"),
  :homemade("baaaaa"),
  :homemade("Baaaaa"),
]

type Place = Int where 0 <= it <= 3
type Step = open(Place) | knock | undo | start_over | reload

test "the collection follows any run of opening, playing and taking back" (steps: List<Step>) {
  var progress = Progress(), place = 0, opened = List<Int>(), has_move = [false; 4]
  for step in steps {
    match step {
      :open(next) => {
        progress.open(shelf[next])
        place = next
        if next > 0 { opened = [place] + opened.filter(other => other != next) }
      }
      :knock => progress.add(:knock(:agnes, :agnes))
      :undo => progress.undo()
      :start_over => progress.start_over(shelf[place])
      :reload => progress = json.decode<Progress>(json.encode(progress))
    }

    if step is :knock | :undo | :start_over { has_move[place] = step is :knock }
    expect progress.collection() == opened.filter(at => has_move[at]).map(at => shelf[at])
    expect progress.last_homemade() == opened.first().map(at => shelf[at])
  }
}
