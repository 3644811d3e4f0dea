// What a neighbor makes of a version that's told at their door.
import ./neighbors { Neighbor }
import ./telling { Telling, was_harmed_before }

pub type Verdict = softens | rejects | feels_justified | already_kind

// A version blames everyone whom it shows attacking.
pub fn is_blamed(version: Telling, neighbor: Neighbor) -> Bool {
  claim result == looks_unprovoked(version, neighbor)

  version.scene(neighbor).reading() == :attack
}

pub fn blamed(version: Telling) -> List<Neighbor> {
  Neighbor.all.filter(neighbor => is_blamed(version, neighbor))
}

pub fn hear(version: Telling, listener: Neighbor) -> Verdict {
  spec shares_blame = any other: Neighbor { other != listener and looks_unprovoked(version, other) }
  claim (result == :softens) == (looks_unprovoked(version, listener) and shares_blame)
  claim (result == :rejects) == (looks_unprovoked(version, listener) and not shares_blame)

  if version.circle.deed(listener).conduct == :kind { return :already_kind }
  if not is_blamed(version, listener) { return :feels_justified }
  has_company = Neighbor.all.any(other => other != listener and is_blamed(version, other))
  if has_company { :softens } else { :rejects }
}

// The page declares an ending only when there's nothing left to do, and nobody is taking revenge.
pub proof fn endings_are_final(version: Telling, who: Neighbor) {
  claim if version.circle.ending() is not none { hear(version, who) != :softens }
  claim if version.circle.ending() is not none { version.scene(who).reading() != :revenge }
  claim if version.circle.ending() == some(:kind) { version.scene(who).reading() == :kindness }
  claim if version.circle.ending() == some(:broken(who)) { hear(version, who) == :rejects }
}

pub spec fn looks_unprovoked(version: Telling, doer: Neighbor) -> Bool {
  version.circle.deed(doer).conduct != :kind
    and not was_harmed_before(version, doer, version.place(doer))
}
