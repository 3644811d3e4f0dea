// The quarrel as it really is: six deeds that repeat, with no beginning.
import ./neighbors { Neighbor }

pub table Conduct | harm: Int {
  kind            | 0
  petty           | 1
  cruel           | 2
}

pub data Deed { doer: Neighbor, target: Neighbor, conduct: Conduct }

// Each neighbor has one habit. Both arrays are in the order of the week.
pub data Circle { targets: [Neighbor; 6], conducts: [Conduct; 6] }

pub fn Circle.deed(self, doer: Neighbor) -> Deed {
  claim result.doer == doer
  claim result.target == @targets[Int(doer)] and result.conduct == @conducts[Int(doer)]

  Deed { doer, target: @targets[Int(doer)], conduct: @conducts[Int(doer)] }
}

pub fn Conduct.softened(self) -> Conduct {
  claim result.harm == max(@harm - 1, 0)
  claim if self == :cruel { result == :petty } else { result == :kind }

  if self == :cruel { :petty } else { :kind }
}

// Those who still do harm.
pub fn Circle.quarrelers(self) -> List<Neighbor> {
  claim every doer: Neighbor { result.has(doer) == does_harm(self, doer) }

  Neighbor.all.filter(doer => @deed(doer).conduct != :kind)
}

// How many promises it would take to turn the circle kind.
pub fn Circle.harm(self) -> Int {
  [agnes, boris, cleo, dev, edie, fitz] = @conducts
  agnes.harm + boris.harm + cleo.harm + dev.harm + edie.harm + fitz.harm
}

// With one quarreler left, the harm no longer goes round, but no version can reach them either.
pub type Ending = kind | broken(holdout: Neighbor)

pub fn Circle.ending(self) -> Ending? {
  // An ending is declared as soon as it's due, and no sooner.
  claim (result is some(:kind)) == every doer: Neighbor { not does_harm(self, doer) }
  claim every holdout: Neighbor {
    (result == some(:broken(holdout)))
      == every doer: Neighbor { does_harm(self, doer) == (doer == holdout) }
  }

  match @quarrelers() {
    [] => Ending.kind
    [holdout] => Ending.broken(holdout)
    else => none
  }
}

pub spec fn does_harm(circle: Circle, doer: Neighbor) -> Bool {
  circle.conducts[Int(doer)] != :kind
}
