// The quarrel as it really is: six deeds that repeat, with no beginning.
import ./neighbors { Neighbor }
import ./telling { Telling }
import ./verdict { hear, wins_a_promise }

pub table Conduct | harm: Int {
  kind            | 0
  petty           | 1
  cruel           | 2
}

pub data Deed { doer: Neighbor, target: Neighbor, conduct: Conduct }

// Each neighbor has one habit. Both arrays are in the order of the week.
pub data Circle { targets: [Neighbor; 6], conducts: [Conduct; 6] }

pub fn Circle.deed(self, doer: Neighbor) -> Deed {
  claim result.doer == doer
  claim result.target == @targets[Int(doer)] and result.conduct == @conducts[Int(doer)]

  Deed { doer, target: @targets[Int(doer)], conduct: @conducts[Int(doer)] }
}

pub fn Conduct.softened(self) -> Conduct {
  claim result.harm == max(@harm - 1, 0)
  claim if self == :cruel { result == :petty } else { result == :kind }

  if self == :cruel { :petty } else { :kind }
}

// Those who still do harm.
pub fn Circle.quarrelers(self) -> List<Neighbor> {
  claim every doer: Neighbor { result.has(doer) == does_harm(self, doer) }

  Neighbor.all.filter(doer => @deed(doer).conduct != :kind)
}

// How many promises it would take to turn the circle kind.
pub fn Circle.harm(self) -> Int {
  [agnes, boris, cleo, dev, edie, fitz] = @conducts
  agnes.harm + boris.harm + cleo.harm + dev.harm + edie.harm + fitz.harm
}

// A circle breaks when harm remains, and no version can reach those who do it.
pub type Ending = kind | broken(holdouts: List<Neighbor>)

pub fn Circle.ending(self) -> Ending? {
  // An ending is declared as soon as it's due, and no sooner.
  claim (result is none) == any start: Neighbor {
    any door: Neighbor { hear(Telling { circle: self, start }, door) == :softens }
  }

  claim (result is some(:kind)) == every doer: Neighbor { not does_harm(self, doer) }
  claim if result is some(:broken(holdouts)) { holdouts == @quarrelers() }

  if Neighbor.all.any(start => wins_a_promise(Telling { circle: self, start })) { return none }
  holdouts = @quarrelers()
  if holdouts.is_empty() { Ending.kind } else { Ending.broken(holdouts) }
}

pub spec fn does_harm(circle: Circle, doer: Neighbor) -> Bool {
  circle.conducts[Int(doer)] != :kind
}
