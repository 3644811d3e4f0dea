import ./circle { Circle, Conduct }
import ./quarrels { Quarrel }

fn verdicts(conducts: [Conduct; 6], start: Neighbor) -> List<Verdict> {
  version = Telling { circle: Circle { ..Quarrel.usual_week.circle(), conducts }, start }
  Neighbor.all.map(listener => hear(version, listener))
}

// Agnes wrongs Cleo, and Cleo wrongs Fitz.
const two_left: [Conduct; 6] = [:petty, :kind, :cruel, :kind, :kind, :kind]

test "a lone attacker rejects the version, and her victim feels justified" {
  heard = verdicts(two_left, :agnes)
  expect heard[..3] == [:rejects, :already_kind, :feels_justified]
}

test "both soften once the version starts between them" {
  heard = verdicts(two_left, :cleo)
  expect heard[..3] == [:softens, :already_kind, :softens]
}
