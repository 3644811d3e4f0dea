// The quarrel as it really is: six deeds that repeat, with no beginning.
import ./neighbors { Neighbor }

pub table Conduct | harm: Int {
  kind            | 0
  petty           | 1
  cruel           | 2
}

pub data Deed { doer: Neighbor, target: Neighbor, conduct: Conduct }

// Each neighbor has one habit. Both arrays are in the order of the week.
pub data Circle { targets: [Neighbor; 6], conducts: [Conduct; 6] }

pub fn Circle.deed(self, doer: Neighbor) -> Deed {
  Deed { doer, target: @targets[Int(doer)], conduct: @conducts[Int(doer)] }
}
