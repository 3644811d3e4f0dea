// What the tests of layout share: windows to measure, and the games that take the most room.
import random
import test_tabs { BrowserTab, css, open_blank_tab }
import ../model { Tangle, pars }
import ../playing { put_save }
import ../readback { named_in }

pub type Pointer = finger | mouse

// Nothing slides or fades, so the page can be measured straight after a key.
pub fn open_window(width: Int, height: Int, pointer: Pointer, saved: Str? = none) -> BrowserTab {
  tab = open_blank_tab()
  if pointer == :finger { tab.add_touch_screen() }
  tab.set_reduced_motion(true)
  tab.resize(width, height)
  if saved is some(text) { put_save(tab, text) }
  tab.visit("/")
  tab
}

pub fn expect_in_sight(tab: BrowserTab, selector: Str, width: F64, height: F64) {
  boxes = tab.bounding_boxes(css(selector))
  expect not boxes.is_empty()
  for box in boxes {
    expect 0.0 <= box.x and box.x + box.width <= width
    expect 0.0 <= box.y and box.y + box.height <= height
  }
}

// "The week" is all that a player needs between one week's passing and the next.
pub fn expect_week_in_sight(tab: BrowserTab, width: Int, height: Int) {
  week = ".dial, .blame, .talk p, .door, .notebook p, .notebook small, .actions button"
  expect_in_sight(tab, week, F64(width), F64(height))
}

// The first has the longest line of blame and hint, and the second the longest warning and game.
// The rest are drawn at random.
pub fn sample_tangle(number: Int) -> Tangle {
  if number == 0 {
    return Tangle { victims: [1, 0, 0, 0, 0, 0], harms: [2, 1, 1, 1, 1, 1] }
  }

  if number == 1 { return Tangle { victims: [1, 2, 3, 4, 0, 0], harms: [2; 6] } }
  var rng = random.new(u64(number))
  loop {
    var tangle = Tangle { victims: [0; 6], harms: [1; 6] }
    for who in 0..6 {
      tangle.victims[who] = (who + 1 + rng.below(5)) % 6
      tangle.harms[who] = 1 + rng.below(2)
    }

    if tangle.par() is not none { return tangle }
  }
}

// A save with a medal on every tab, in which the tab at `open` is open. The medals are stars, which
// have the longest title, unless `weeks` gives them all one result.
pub fn every_medal(open: Int, homemade: Tangle, weeks: Int? = none) -> Text {
  keys: List<Text> = ["usual_week", "short_fuses", "bad_blood", "long_grudge", homemade.letters()]
  par = homemade.par() else panic("the homemade quarrel can be played")
  results = (pars.map(it => it) + [par]).map(perfect => weeks else perfect)
  casefiles = List.filled_by(5, i => "\"{keys[i]}\":\{\"best_weeks\":{results[i]}\}").join(",")
  quarrel = if open < 4 { "\"{keys[open]}\"" } else { "\{\"homemade\":\"{keys[4]}\"\}" }
  "\{\"quarrel\":{quarrel},\"recent\":[\"{keys[4]}\"],\"casefiles\":\{{casefiles}\}\}"
}

// BCDEAa is open, where A F brings the notebook's longest warning, and W then breaks the circle.
pub const crowded_save =
  every_medal(4, Tangle { victims: [1, 2, 3, 4, 0, 0], harms: [2, 2, 2, 2, 2, 1] }, weeks: 6)

// Turns to a version that shares the blame, and gives the keys of the doors that would promise.
pub fn find_willing(tab: BrowserTab) -> List<Text> {
  loop {
    blamed = named_in(tab.texts(css(".blame p"))[0])
    if blamed.size > 1 { return blamed.map(who => "{Char("abcdef"[who])}") }
    tab.press("right")
  }
}
