// Plays generated sessions on the page, and on a plain model that shares no code with it.
import test_tabs { css, open_tab }
import ./playing { habits }

with test_tabs

const keys: List<Text> = ["a", "b", "c", "d", "e", "f"]
const conducts: List<Text> = ["kind", "petty", "cruel"]
const victims = [2, 3, 5, 0, 1, 4]

type Turns = Int where 0 <= it <= 5
data Round { turns: Turns, skipped_doors: [Bool; 6] }

// The stamps on the six panels, in the order that they're told.
fn stamps(harms: [Int; 6], first: Int) -> List<Text> {
  var suffered = [0; 6], found = List<Text>()
  for step in first..first + 6 {
    doer = step % 6
    found.push(match (suffered[doer], harms[doer]) {
      (0, 0) => "Kindness"
      (0, _) => "Attack"
      (got, gave) if gave < got => "Patience"
      else => "Revenge"
    })

    suffered[victims[doer]] = harms[doer]
  }

  found
}

test "the comic and the doors agree with a plain model, week after week" (rounds: [Round; 5]) {
  set_time_limit(120s)
  tab = open_tab("/")
  var harms = [1, 2, 1, 1, 1, 2], first = 0
  for round in rounds {
    for _ in 0..round.turns { tab.press("right") }
    first += round.turns
    told = stamps(harms, first)
    expect tab.texts(css(".stamp")) == told

    for place, stamp in told {
      door = (first + place) % 6
      if round.skipped_doors[door] { continue }
      tab.press(keys[door])
      if stamp == "Attack" and told.count(other => other == "Attack") > 1 { harms[door] -= 1 }
    }

    tab.press("w")
    is_over = harms.count(harm => harm > 0) <= 1
    expect tab.is_visible(css(".epilogue")) == is_over
    if is_over { tab.click("See the street") }
    expect habits(tab) == harms.map(harm => conducts[harm]).join(", ")
    if is_over { return }
  }
}

test "random clicks and reloads never crash the page" {
  set_time_limit(120s)
  tab = open_tab("/")
  simulate(only: [], () => tab.run_random_steps(40))
}
