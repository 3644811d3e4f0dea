import ./model { Aim, aimed }

test "each quarrel is one circle of harm, which passes through all six" {
  circle = the_four[each(0..the_four.size)].circle()
  var met = Set<Neighbor>(), who = Neighbor.agnes
  for _ in 0..6 {
    who = circle.deed(who).target
    met.add(who)
  }

  expect met.size == 6 and circle.quarrelers().size == 6
}

fn spelled(letters: Str) -> Quarrel? { Quarrel.from_tangle(try read_tangle(letters)) }

test "a tangle that equals one of the four is that quarrel" {
  for place, letters in ["cDfabE", "cFbADe", "BDAfce", "BCEaFD"] {
    expect spell(the_four[place].circle()) == letters and spelled(letters) == the_four[place]
    expect Letters.of(letters) is none
  }
}

test "a homemade quarrel has its own spelling and par" {
  (letters, par) = each(("baaaaa", 2), ("Baaaaa", 3), ("bcdefb", 3), ("BCDEAa", 6))
  quarrel = spelled(letters) else panic("it can be played")
  expect quarrel.key() == letters and quarrel.par() == par
}

test "what's malformed, aimed at oneself or hopeless is no quarrel, in a link or in a save" {
  letters = each("", "baaaa", "baaaaaa", "baaaag", "baaaé", " baaaa", "aaaaaa", "baaaaF", "bCdeFa")
  expect spelled(letters) is none
  expect json.try_decode<Quarrel>("\{\"homemade\":\"{letters}\"\}") is none
}

expect json.try_decode<Quarrel>(`{"homemade":"cCdaaa"}`) == Quarrel.homemade("cCdaaa")

test "par, and whether there is one, agree with a plain model" (
  aims: [Aim; 6],
  are_cruel: [Bool; 6],
) {
  set_time_limit(120s)
  tangle = aimed(aims, are_cruel)
  expect spelled(tangle.letters()).map(quarrel => quarrel.par()) == tangle.par()
}
