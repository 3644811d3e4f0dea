// The six neighbors, in the order in which they act each week.
import json { Json }

pub table Neighbor | title: Str | day: Str {
  agnes            | "Agnes"    | "Monday"
  boris            | "Boris"    | "Tuesday"
  cleo             | "Cleo"     | "Wednesday"
  dev              | "Dev"      | "Thursday"
  edie             | "Edie"     | "Friday"
  fitz             | "Fitz"     | "Saturday"
}

Neighbor is Json

// Who acts this many deeds later, or earlier if it's negative. The week goes round.
pub fn Neighbor.after(self, deeds: Int) -> Neighbor {
  claim Int(result) == (Int(self) + deeds).floor_mod(6)
  claim never panics

  Neighbor.all[(Int(self) + deeds.floor_mod(6)) % 6]
}

expect Neighbor.fitz.after(1) == :agnes
expect Neighbor.boris.after(-3) == :edie
expect Neighbor.fitz.after(Int.max_value()) == :agnes
