// Each issue of the comic tangles the same six neighbors in a different way.
import json { Json }
import ./circle { Circle, does_harm }
import ./neighbors { Neighbor }
import ./planner { can_turn_kind, fewest_weeks }
import ./tangle { has_one_spelling, is_playable, read_tangle, spell }

// A homemade quarrel is known by its spelling, and a save that has any other text can't be read.
pub type Letters = Text where is_homemade(it)

pub table Quarrel            | title: Str {
  usual_week                 | "The Usual Week"
  short_fuses                | "Short Fuses"
  bad_blood                  | "Bad Blood"
  long_grudge                | "The Long Grudge"
  homemade(letters: Letters) | "Your Own"
}

Quarrel is Json

pub const the_four: [Quarrel; 4] = [:usual_week, :short_fuses, :bad_blood, :long_grudge]

const four_tangles = [
  Circle {
    targets: [:cleo, :dev, :fitz, :agnes, :boris, :edie],
    conducts: [:petty, :cruel, :petty, :petty, :petty, :cruel],
  },
  Circle {
    targets: [:cleo, :fitz, :boris, :agnes, :dev, :edie],
    conducts: [:petty, :cruel, :petty, :cruel, :cruel, :petty],
  },
  Circle {
    targets: [:boris, :dev, :agnes, :fitz, :cleo, :edie],
    conducts: [:cruel, :cruel, :cruel, :petty, :petty, :petty],
  },
  Circle {
    targets: [:boris, :cleo, :edie, :agnes, :fitz, :dev],
    conducts: [:cruel, :cruel, :cruel, :petty, :cruel, :cruel],
  },
]

fn is_homemade(letters: Str) -> Bool {
  read_tangle(letters) is some(tangle) and is_playable(tangle) and not four_tangles.has(tangle)
}

// A tangle that equals one of the four is that quarrel.
pub fn Quarrel.from_tangle(tangle: Circle) -> Quarrel? {
  claim (result is not none) == is_playable(tangle)
  claim if result is some(quarrel) { quarrel.circle() == tangle }

  if not is_playable(tangle) { return none }
  if four_tangles.find(tangle) is some(place) { return the_four[place] }
  proof has_one_spelling(tangle, spell(tangle))
  Quarrel.homemade(spell(tangle))
}

// The homemade quarrel that's saved under this key. Any other is one of the four, or unknown.
pub fn homemade_named(key: Str) -> Quarrel? { Quarrel.homemade(try Letters.of(key)) }

// What its casefile is saved under.
pub fn Quarrel.key(self) -> Text {
  match self {
    :usual_week => "usual_week"
    :short_fuses => "short_fuses"
    :bad_blood => "bad_blood"
    :long_grudge => "long_grudge"
    :homemade(letters) => letters
  }
}

// No two quarrels share a casefile.
pub proof fn has_its_own_key(quarrel: Quarrel) {
  claim every other: Quarrel { other == quarrel or other.key() != quarrel.key() }
}

pub fn Quarrel.next(self) -> Quarrel? { the_four.get((try the_four.find(self)) + 1) }

pub fn Quarrel.circle(self) -> Circle {
  // All six begin in the quarrel, and it hasn't ended.
  claim every doer: Neighbor { does_harm(result, doer) and result.deed(doer).target != doer }
  claim result.ending() is none

  // In the four, each is the target of just one other, so nobody is harmed twice in a telling.
  claim self is :homemade(_) or every victim: Neighbor {
    Neighbor.all.count(doer => result.deed(doer).target == victim) == 1
  }

  match self {
    :usual_week => four_tangles[0]
    :short_fuses => four_tangles[1]
    :bad_blood => four_tangles[2]
    :long_grudge => four_tangles[3]
    :homemade(letters) => read_tangle(letters) else panic("Letters always spell a tangle")
  }
}

// No ring of quarrelers can break one of the four.
pub proof fn the_four_break_with_one_left(quarrel: Quarrel, circle: Circle) {
  require quarrel is not :homemade(_) and circle.targets == quarrel.circle().targets
  claim (circle.ending() is not none) == (Neighbor.all.count(who => does_harm(circle, who)) <= 1)
}

// The fewest weeks in which the circle can be turned kind. For a homemade one that takes a search,
// of some milliseconds.
pub fn Quarrel.par(self) -> Int {
  claim if self is :homemade(_) {
    can_turn_kind(@circle(), result)
      and every fewer in 0..result { not can_turn_kind(@circle(), fewer) }
  }

  match self {
    :usual_week | :bad_blood => 3
    :short_fuses => 2
    :long_grudge => 4
    :homemade(_) => fewest_weeks(@circle())
  }
}
