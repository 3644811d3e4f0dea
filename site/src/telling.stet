// A telling cuts the circle at one deed, and reads each deed in the light of those before it.
import ./circle { Circle, Conduct, Deed }
import ./neighbors { Neighbor }

pub table Reading | title: Str {
  attack          | "Attack"
  revenge         | "Revenge"
  patience        | "Patience"
  kindness        | "Kindness"
}

// The provocation is the worst earlier deed that harmed this one's doer, and the earliest on a tie.
pub data Scene { deed: Deed, provocation: Deed? }

pub fn Scene.reading(self) -> Reading {
  match @provocation {
    none => if @deed.conduct == :kind { :kindness } else { :attack }
    some(suffered) => if @deed.conduct.harm < suffered.conduct.harm { :patience } else { :revenge }
  }
}

// A telling holds no deeds of its own, so it can't drop, repeat or reorder any.
pub data Telling { circle: Circle, start: Neighbor }

// How many deeds are told before this neighbor's.
pub fn Telling.place(self, doer: Neighbor) -> Int {
  claim 0 <= result < 6 and @start.after(result) == doer

  (Int(doer) - Int(@start)).floor_mod(6)
}

pub fn Telling.scene(self, doer: Neighbor) -> Scene {
  claim result.deed == @circle.deed(doer)
  claim (result.provocation is not none) == was_harmed_before(self, doer, @place(doer))
  claim if result.provocation is some(suffered) {
    suffered == @circle.deed(suffered.doer)
      and suffered.target == doer
      and suffered.conduct != :kind
      and @place(suffered.doer) < @place(doer)
      and every other: Neighbor {
        rival = @circle.deed(other)
        if @place(other) < @place(doer) and harms(rival, doer) {
          outranks(suffered, @place(suffered.doer), rival, @place(other))
        }
      }
  }

  var worst: Deed? = none
  for place in 0..@place(doer) {
    earlier = @circle.deed(@start.after(place))
    if earlier.target == doer and earlier.conduct.harm > (worst?.conduct.harm else 0) {
      worst = earlier
    }
  }

  Scene { deed: @circle.deed(doer), provocation: worst }
}

// The panels of the comic, from first to last.
pub fn Telling.scenes(self) -> List<Scene> {
  // It has the same six current deeds once each, in the same circular order.
  claim result.size == 6 and result[0].deed.doer == @start
  claim every doer: Neighbor {
    every i in 0..6 {
      (result[i].deed == @circle.deed(doer)) == (i == @place(doer))
    }
  }

  claim every i in 1..6 { result[i].deed.doer == result[i - 1].deed.doer.after(1) }

  // An act is retaliation only if its doer was harmed in an earlier panel.
  claim every i in 0..6 {
    if result[i].reading() is :revenge | :patience {
      any j in 0..i { harms(result[j].deed, result[i].deed.doer) }
    }
  }

  // Nobody is shown attacking after they were harmed, or shown badly for being kind. The exact
  // claim below says nothing unless `is_worst_harm` finds a harm, and these two don't rely on that.
  claim every i in 0..6 {
    every j in 0..i {
      if harms(result[j].deed, result[i].deed.doer) { result[i].reading() != :attack }
    }
  }

  claim every scene in result {
    if scene.deed.conduct == :kind { scene.reading() is :kindness | :patience }
  }

  // A neighbor who was harmed is patient if they pass on less than the worst they suffered, and
  // takes revenge if they pass on as much or more. The panel names whoever first did that much.
  claim every i in 0..6 {
    every j in 0..i {
      if is_worst_harm(result, j, i) {
        is_milder = is_milder_than(result[i].deed.conduct, result[j].deed.conduct)
        result[i].provocation == result[j].deed
          and result[i].reading() == if is_milder { :patience } else { :revenge }
      }
    }
  }

  // Anyone else is shown attacking, unless their deed is kind.
  claim every i in 0..6 {
    if every j in 0..i { not harms(result[j].deed, result[i].deed.doer) } {
      result[i].provocation is none
        and result[i].reading() == if result[i].deed.conduct == :kind { :kindness } else { :attack }
    }
  }

  // The wheel and the doors, which ask for one scene at a time, get the comic's.
  claim every doer: Neighbor { result[@place(doer)] == @scene(doer) }

  List.filled_by(6, place => @scene(@start.after(place)))
}

spec fn harms(deed: Deed, victim: Neighbor) -> Bool {
  deed.target == victim and deed.conduct != :kind
}

// Whether the scene at `place` is the one that the scene at `answer` is judged against.
spec fn is_worst_harm(scenes: [Scene], place: Int, answer: Int) -> Bool {
  if not (0 <= place < answer < scenes.size) { return false }
  (deed, victim) = (scenes[place].deed, scenes[answer].deed.doer)
  harms(deed, victim) and every other in 0..answer {
    if harms(scenes[other].deed, victim) { outranks(deed, place, scenes[other].deed, other) }
  }
}

// It's worse than its rival, or else as bad and no later.
spec fn outranks(deed: Deed, place: Int, rival: Deed, rival_place: Int) -> Bool {
  is_milder_than(rival.conduct, deed.conduct)
    or (rival.conduct == deed.conduct and place <= rival_place)
}

// This doesn't read the table of harms, so a slip in that table can't hide here.
spec fn is_milder_than(given: Conduct, suffered: Conduct) -> Bool {
  (given, suffered) is (:kind, :petty) | (:kind, :cruel) | (:petty, :cruel)
}

pub spec fn was_harmed_before(telling: Telling, victim: Neighbor, place: Int) -> Bool {
  any other: Neighbor {
    telling.place(other) < place and harms(telling.circle.deed(other), victim)
  }
}
