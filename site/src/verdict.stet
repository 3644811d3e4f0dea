// What a neighbor makes of a version that's told at their door.
import ./circle { does_harm }
import ./neighbors { Neighbor }
import ./telling { Telling, was_harmed_before }

pub type Verdict = softens | rejects | feels_justified | already_kind

// A version blames everyone whom it shows attacking.
pub fn is_blamed(version: Telling, neighbor: Neighbor) -> Bool {
  claim result == looks_unprovoked(version, neighbor)

  version.scene(neighbor).reading() == :attack
}

pub fn blamed(version: Telling) -> List<Neighbor> {
  // It names just those who look unprovoked, once each, in the order of the week.
  claim every neighbor: Neighbor { result.has(neighbor) == looks_unprovoked(version, neighbor) }
  claim every i in 1..result.size { Int(result[i - 1]) < Int(result[i]) }

  Neighbor.all.filter(neighbor => is_blamed(version, neighbor))
}

// Who started it, according to this version. That isn't who comes first, if it opens on a kindness.
pub fn first_blamed(version: Telling) -> Neighbor? {
  claim (result is none) == blamed(version).is_empty()
  claim if result is some(who) {
    looks_unprovoked(version, who) and every other: Neighbor {
      if version.place(other) < version.place(who) { not does_harm(version.circle, other) }
    }
  }

  blamed(version).min_by(who => version.place(who))
}

pub fn hear(version: Telling, listener: Neighbor) -> Verdict {
  spec shares_blame = any other: Neighbor { other != listener and looks_unprovoked(version, other) }
  claim (result == :softens) == (looks_unprovoked(version, listener) and shares_blame)
  claim (result == :rejects) == (looks_unprovoked(version, listener) and not shares_blame)
  claim (result == :already_kind) == (not does_harm(version.circle, listener))
  claim (result == :feels_justified)
    == (does_harm(version.circle, listener)
      and was_harmed_before(version, listener, version.place(listener)))
  claim never panics
  claim terminates

  if version.circle.deed(listener).conduct == :kind { return :already_kind }
  if not is_blamed(version, listener) { return :feels_justified }
  has_company = Neighbor.all.any(other => other != listener and is_blamed(version, other))
  if has_company { :softens } else { :rejects }
}

pub fn wins_a_promise(version: Telling) -> Bool {
  claim result == any door: Neighbor { hear(version, door) == :softens }

  Neighbor.all.count(neighbor => is_blamed(version, neighbor)) > 1
}

// The comic, the line of blame and the answer at the door never contradict one another.
pub proof fn doors_agree_with_the_comic(version: Telling, who: Neighbor) {
  spec panel = version.scenes()[version.place(who)]
  claim blamed(version).has(who) == (panel.reading() == :attack)
  claim (hear(version, who) == :rejects) == (blamed(version) == [who])
  claim (hear(version, who) == :softens) == (blamed(version).has(who) and blamed(version).size > 1)
  claim if hear(version, who) == :feels_justified { panel.provocation is not none }
}

// However the story is told, someone started it, for as long as anyone does harm.
pub proof fn someone_is_blamed(version: Telling) {
  claim blamed(version).is_empty() == (version.circle.ending() is some(:kind))
}

// The page declares an ending only when there's nothing left to do.
pub proof fn endings_are_final(version: Telling, who: Neighbor) {
  claim if version.circle.ending() is not none { hear(version, who) != :softens }
  claim if version.circle.ending() == some(:kind) { version.scene(who).reading() == :kindness }

  // In a broken circle, every version blames just one. If only one is left, nobody takes revenge.
  claim if version.circle.ending() is some(:broken(holdouts)) {
    blamed(version).size == 1
      and (holdouts != [who] or hear(version, who) == :rejects)
      and (holdouts.size > 1 or version.scene(who).reading() != :revenge)
  }
}

pub spec fn looks_unprovoked(version: Telling, doer: Neighbor) -> Bool {
  version.circle.deed(doer).conduct != :kind
    and not was_harmed_before(version, doer, version.place(doer))
}
