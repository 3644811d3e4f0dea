// Each issue of the comic tangles the same six neighbors in a different way.
import json { Json }
import ./circle { Circle, does_harm }
import ./neighbors { Neighbor }

// Par is the fewest weeks in which the circle can be turned kind.
pub table Quarrel | title: Str        | par: Int {
  usual_week      | "The Usual Week"  | 3
  short_fuses     | "Short Fuses"     | 2
  bad_blood       | "Bad Blood"       | 3
  long_grudge     | "The Long Grudge" | 4
}

Quarrel is Json

pub fn Quarrel.next(self) -> Quarrel? { Quarrel.all.get(Int(self) + 1) }

pub fn Quarrel.circle(self) -> Circle {
  // All six begin in the quarrel, and each is the target of just one other.
  claim every doer: Neighbor { does_harm(result, doer) and result.deed(doer).target != doer }
  claim every victim: Neighbor {
    Neighbor.all.count(doer => result.deed(doer).target == victim) == 1
  }

  match self {
    :usual_week => Circle {
      targets: [:cleo, :dev, :fitz, :agnes, :boris, :edie],
      conducts: [:petty, :cruel, :petty, :petty, :petty, :cruel],
    }
    :short_fuses => Circle {
      targets: [:cleo, :fitz, :boris, :agnes, :dev, :edie],
      conducts: [:petty, :cruel, :petty, :cruel, :cruel, :petty],
    }
    :bad_blood => Circle {
      targets: [:boris, :dev, :agnes, :fitz, :cleo, :edie],
      conducts: [:cruel, :cruel, :cruel, :petty, :petty, :petty],
    }
    :long_grudge => Circle {
      targets: [:boris, :cleo, :edie, :agnes, :fitz, :dev],
      conducts: [:cruel, :cruel, :cruel, :petty, :cruel, :cruel],
    }
  }
}
