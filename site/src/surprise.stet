// Random tangles of a chosen par.
import ./circle { Circle }
import ./neighbors { Neighbor }
import ./quarrels { Quarrel }

pub type SurprisePar = Int where 2 <= it <= 5

pub fn surprise(par: SurprisePar, shown: Circle) -> Quarrel {
  claim result.par() == par and result.circle() != shown

  loop {
    quarrel = Quarrel.from_tangle(random_tangle(is_knotty: par == 5)) else continue
    if quarrel.circle() != shown and quarrel.par() == par { return quarrel }
  }
}

// Only 3 tangles in 1,000 take five weeks, which is too few to find by chance in a second. Most of
// them are cruel and nearly a ring, so a knotty draw leans that way. Any tangle can still come up.
fn random_tangle(is_knotty: Bool) -> Circle {
  var tangle = Circle { targets: [:agnes; 6], conducts: [:cruel; 6] }
  for seat, who in Neighbor.all {
    aims_at_next = is_knotty and Random.below(3) > 0
    tangle.targets[seat] = who.after(if aims_at_next { 1 } else { 1 + Random.below(5) })
    if Random.below(if is_knotty { 5 } else { 2 }) == 0 { tangle.conducts[seat] = :petty }
  }

  tangle
}
