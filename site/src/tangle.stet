// A tangle is the circle that a quarrel opens with. It's spelled as the initials of Agnes's to
// Fitz's targets, with a capital for a cruel habit.
import ./circle { Circle, does_harm }
import ./neighbors { Neighbor }

pub fn spell(tangle: Circle) -> Text {
  claim result.size == 6
  claim every seat in 0..6 { result[seat] == letter(tangle, seat) }

  var letters = ""
  for seat in 0..6 { letters.push(letter(tangle, seat)) }

  letters
}

fn letter(tangle: Circle, seat: Int) -> u8 {
  require 0 <= seat < 6
  claim never panics

  first: u8 = if tangle.conducts[seat] == :cruel { 'A' } else { 'a' }
  first + u8(Int(tangle.targets[seat]))
}

pub fn read_tangle(letters: Str) -> Circle? {
  claim (result is not none)
    == (letters.size == 6 and every seat in 0..6 { letters[seat] is 'a'..='f' | 'A'..='F' })
  claim if result is some(found) {
    every seat in 0..6 {
      letters[seat] == letter(found, seat) and found.conducts[seat] != :kind
    }
  }

  if letters.size != 6 { return none }
  var tangle = Circle { targets: [:agnes; 6], conducts: [:petty; 6] }
  for seat in 0..6 {
    initial = letters[seat]
    match initial {
      'a'..='f' => tangle.targets[seat] = Neighbor.all[initial - 'a']
      'A'..='F' => {
        tangle.targets[seat] = Neighbor.all[initial - 'A']
        tangle.conducts[seat] = :cruel
      }
      else => return none
    }
  }

  tangle
}

// A friend gets just the tangle that was sent, and no other text is taken for it.
pub proof fn has_one_spelling(tangle: Circle, letters: Str) {
  require every doer: Neighbor { does_harm(tangle, doer) }
  claim (read_tangle(letters) == tangle) == (letters == spell(tangle))
}

// All six pick on somebody else, and some version wins a promise.
pub fn is_playable(tangle: Circle) -> Bool {
  Neighbor.all.all(doer => tangle.deed(doer).conduct != :kind and tangle.deed(doer).target != doer)
    and tangle.ending() is none
}
