// What has to be in sight together, on a phone and on a small laptop.
import random
import test_tabs { BrowserTab, css, open_blank_tab, role, wait }
import ./keys { win_usual_week }
import ./model { Tangle, pars }
import ./playing { open_with, press_keys, put_save, titles }
import ./readback { named_in }

with test_tabs

type Pointer = finger | mouse

// Nothing slides or fades, so the page can be measured straight after a key.
fn open_window(width: Int, height: Int, pointer: Pointer, saved: Str? = none) -> BrowserTab {
  tab = open_blank_tab()
  if pointer == :finger { tab.add_touch_screen() }
  tab.set_reduced_motion(true)
  tab.resize(width, height)
  if saved is some(text) { put_save(tab, text) }
  tab.visit("/")
  tab
}

fn expect_in_sight(tab: BrowserTab, selector: Str, width: F64, height: F64) {
  boxes = tab.bounding_boxes(css(selector))
  expect not boxes.is_empty()
  for box in boxes {
    expect 0.0 <= box.x and box.x + box.width <= width
    expect 0.0 <= box.y and box.y + box.height <= height
  }
}

test "on a phone, a week is played without scrolling, and the comic comes next" {
  set_time_limit(120s)
  tab = open_blank_tab()
  tab.add_touch_screen()
  tab.resize(390, 844)
  tab.visit("/")
  week = ".dial, .talk p, .door, .actions button"
  expect_in_sight(tab, week, 390.0, 844.0)
  doors = tab.bounding_box(css(".doors"))

  tab.finger_down(css(".dial"), 125.0, 72.0)
  tab.finger_up()
  tab.tap("Knock on Cleo’s door")
  expect tab.has_text(css(".speech"), "I’ll bake something proper.")
  expect_in_sight(tab, week, 390.0, 844.0)
  tab.tap("Let the week pass")
  expect tab.is_visible("Week 2") and tab.bounding_box(css(".doors")) == doors
  expect tab.bounding_box(css(".comic")).y < 900.0
}

// Every tab has a medal, and A F brings the notebook's longest warning.
const all_medals = `{"quarrel":{"homemade":"BCDEAa"},"casefiles":{"usual_week":MEDAL,"short_fuses":MEDAL,"bad_blood":MEDAL,"long_grudge":MEDAL,"BCDEAa":MEDAL}}`.replace(
  "MEDAL",
  `{"best_weeks":6}`,
)

test "every button fits a window of 1024 by 700, with a message too" {
  set_time_limit(120s)
  tab = open_with(all_medals)
  tab.resize(1024, 700)
  tab.visit(each("/", "/?quarrel=aaaaaa"))
  for keys in ["", "a f", "right", "w", "escape"] {
    press_keys(tab, keys)
    wait(1s)
    expect_in_sight(tab, "button", 1024.0, 700.0)
    expect not tab.overflows_horizontally(css(".actions .primary"))
  }

  tab.click("New quarrel")
  expect_in_sight(tab, "button, select", 1024.0, 700.0)
}

fn expect_week_in_sight(tab: BrowserTab, width: Int, height: Int) {
  expect_in_sight(
    tab,
    ".dial, .blame, .talk p, .door, .notebook p, .notebook small, .actions button",
    F64(width),
    F64(height),
  )
}

test "the week is in sight with a medal, and past par" {
  set_time_limit(120s)
  (width, height) = each((390, 844), (1024, 700))
  tab = open_window(width, height, :finger)
  press_keys(tab, win_usual_week)
  tab.click("Try it again")
  tab.reload()
  expect_week_in_sight(tab, width, height)
  for key in "a right w b w b w right c right".words() {
    tab.press(key)
    expect_week_in_sight(tab, width, height)
  }

  expect tab.is_visible("Week 4") and tab.is_visible("Back to my story")
  expect tab.texts(css(".notebook small")) == [
    "Past the perfect 3 weeks. Can all six still be kind?",
    "Your medal: Kind in a perfect 3 weeks",
  ]
}

test "on a phone, the longest warning is in sight with every medal, and so is the break" {
  set_time_limit(120s)
  tab = open_window(390, 844, :finger, saved: all_medals)
  press_keys(tab, "a f")
  expect tab.has_text(css(".advice"), "That leaves Agnes, Boris, Cleo, Dev and Edie.")
  expect_week_in_sight(tab, 390, 844)
  tab.press("w")
  tab.click("See the street")
  expect tab.is_visible("The circle breaks")
  expect_week_in_sight(tab, 390, 844)
}

test "the main button's words fit it on a tablet and on a small phone" {
  set_time_limit(120s)
  (width, height) = each((1024, 768), (1024, 700), (1100, 768), (320, 568))
  tab = open_window(width, height, :finger)
  tab.press("a")
  expect not tab.overflows_horizontally("Let the week pass")
  press_keys(tab, win_usual_week)
  tab.click("See the street")
  expect not tab.overflows_horizontally("Read the last page")
}

// These steps land on each width at which the layout changes, where there's least room.
fn expect_words_to_fit(tab: BrowserTab) {
  for width in List.filled_by(57, step => 320 + 20 * step) + [1680, 1920] {
    tab.resize(width, 700)
    expect not tab.overflows_horizontally(css("button"))
  }
}

test "every button's words fit it, on every screen and at every width" {
  set_time_limit(120s)
  tab = open_window(1920, 700, each(Pointer.finger, Pointer.mouse), saved: all_medals)
  (keys, button) = each(
    ("a f right", ""),
    ("a f w", ""),
    ("a", "Start over"),
    ("", "How to play"),
    ("", "New quarrel"),
  )
  press_keys(tab, keys)
  if button != "" { tab.click(button) }
  expect_words_to_fit(tab)
}

test "turning moves no door or button in the four quarrels, and the habits stay in sight" {
  set_time_limit(120s)
  (width, height, pointer) = each((1366, 768, Pointer.mouse), (1024, 700, Pointer.finger))
  tab = open_window(width, height, pointer)
  for place in [0, 1, 3, 2] {
    tab.click(titles[place])
    before = tab.bounding_boxes(css("button"))
    for _ in 0..6 {
      tab.press("right")
      expect tab.bounding_boxes(css("button")) == before
      expect_in_sight(tab, ".door, .habit, .caption", F64(width), F64(height))
    }
  }

  tab.press("right")
  expect tab.texts(css(".caption"))[5]
    == "The next Monday, fuming over Cleo’s baking, Agnes hosed Boris from head to foot."
}

// The first has the longest line of blame and hint, and the second the longest warning and game.
// The rest are drawn at random.
fn sample_tangle(number: Int) -> Tangle {
  if number == 0 {
    return Tangle { victims: [1, 0, 0, 0, 0, 0], harms: [2, 1, 1, 1, 1, 1] }
  }

  if number == 1 { return Tangle { victims: [1, 2, 3, 4, 0, 0], harms: [2; 6] } }
  var rng = random.new(u64(number))
  loop {
    var tangle = Tangle { victims: [0; 6], harms: [1; 6] }
    for who in 0..6 {
      tangle.victims[who] = (who + 1 + rng.below(5)) % 6
      tangle.harms[who] = 1 + rng.below(2)
    }

    if tangle.par() is not none { return tangle }
  }
}

// Turns to a version that shares the blame, and gives the keys of the doors that would promise.
fn find_willing(tab: BrowserTab) -> List<Text> {
  loop {
    blamed = named_in(tab.texts(css(".blame p"))[0])
    if blamed.size > 1 { return blamed.map(who => "{Char("abcdef"[who])}") }
    tab.press("right")
  }
}

test "in any quarrel and week, turning moves no button, whatever the reply, advice or hint" {
  set_time_limit(120s)
  (width, height, pointer) = each((1366, 768, Pointer.mouse), (1024, 700, Pointer.finger))
  tab = open_window(width, height, pointer)
  tab.visit("/?quarrel={sample_tangle(each(0..6)).letters()}")
  others = css("button:not(.back)")
  while tab.is_visible("Let the week pass") {
    doors = find_willing(tab)
    for door in doors[1..] { tab.press(door) }
    for _ in 0..2 {
      before = tab.bounding_boxes(others)
      for _ in 0..6 {
        tab.press("right")
        expect tab.bounding_boxes(others) == before
      }

      expect_in_sight(tab, ".door, .habit", F64(width), F64(height))
      tab.press_in(role(:button, "Hint"), "enter")
    }

    tab.press("w")
  }
}

// Each tab has a medal, and the open quarrel's has the longest title.
fn decorated_save(quarrel: Int) -> Text {
  tangle = sample_tangle(max(0, quarrel - 4))
  par = tangle.par() else panic("a sample can be played")
  keys: List<Text> = ["usual_week", "short_fuses", "bad_blood", "long_grudge", tangle.letters()]
  weeks = pars.map(it => it) + [par]
  casefiles = List.filled_by(5, i => "\"{keys[i]}\":\{\"best_weeks\":{weeks[i]}\}").join(",")
  open = if quarrel < 4 { "\"{keys[quarrel]}\"" } else { "\{\"homemade\":\"{keys[4]}\"\}" }
  "\{\"quarrel\":{open},\"recent\":[\"{keys[4]}\"],\"casefiles\":\{{casefiles}\}\}"
}

// One promise a week takes the game past par, and on to a warning and a break.
test "in any quarrel, every week is in sight with every medal, and its buttons suit a finger" {
  set_time_limit(120s)
  (width, height) = each((390, 844), (1024, 700), (1366, 768))
  tab = open_window(width, height, :finger, saved: decorated_save(each(0..8)))
  expect tab.count(css(".medal.perfect")) == 5
  while tab.is_visible("Let the week pass") {
    door = find_willing(tab)[0]
    for keys in ["", door, "right {door}"] {
      press_keys(tab, keys)
      expect_week_in_sight(tab, width, height)
    }

    tab.press_in(role(:button, "Hint"), "enter")
    expect_week_in_sight(tab, width, height)
    tab.press("w")
  }

  tab.click("See the street")
  expect_week_in_sight(tab, width, height)
  for button in tab.bounding_boxes(css(".actions button, .blame button, .door")) {
    expect button.width >= 44.0 and button.height >= 44.0
  }
}

// The homemade quarrel has the longest line of blame, hint and advice.
test "Back to my story is in sight, and moves no other button as it comes and goes" {
  set_time_limit(120s)
  (width, height) = each((1024, 700), (390, 844))
  (address, keys, wants_hint) =
    each(("/", "", false), ("/?quarrel=baaaaa", "", true), ("/?quarrel=Baaaaa", "c d e f", false))
  tab = open_blank_tab()
  tab.resize(width, height)
  tab.visit(address)
  tab.click("Knock on Agnes’s door")
  press_keys(tab, keys)
  if wants_hint { tab.click("Hint") }
  others = css("button:not(.back)")
  wait(1s)
  before = tab.bounding_boxes(others)
  for _ in 0..5 {
    tab.click(role(:button, "Begin a day later"))
    tab.press("b")
    wait(1s)
    expect_in_sight(tab, ".back, .actions button", F64(width), F64(height))
    expect tab.bounding_boxes(others) == before
    back = tab.bounding_box("Back to my story")
    expect not tab.bounding_boxes(css(".rider, .blame")).any(part => part.overlaps(back))
  }

  tab.hover("Begin a day earlier")
  wait(1s)
  expect not tab.bounding_box(role(:tooltip)).overlaps(tab.bounding_box("Back to my story"))
  tab.click("Back to my story")
  wait(1s)
  expect tab.bounding_boxes(others) == before
}

test "the editor fits a phone, a tablet and a laptop" {
  tab = open_with(`{"casefiles":{"BCDEAa":{"best_weeks":6}}}`)
  tab.click("New quarrel")
  for width in [340, 720, 1020, 1366] {
    tab.resize(width, 768)
    expect not tab.overflows_horizontally(css("html"))
    expect not tab.overflows_horizontally(css(".editor"))
  }
}

fn play_in_each(tab: BrowserTab, tangles: Str) {
  for letters in tangles.words() {
    tab.visit("/?quarrel={letters}")
    tab.press("f")
  }
}

test "the editor's list uses the window's height, and then scrolls by itself" {
  set_time_limit(120s)
  tab = open_blank_tab()
  tab.resize(1366, 768)
  play_in_each(tab, "baaaaa Baaaaa bAaaaa BAaaaa baAaaa")
  tab.click("New quarrel")
  expect tab.texts(css(".entry small")) == ["baAaaa", "BAaaaa", "bAaaaa", "Baaaaa", "baaaaa"]
  list = tab.bounding_box(css(".collection ul"))
  expect_in_sight(tab, ".entry", 1366.0, list.y + list.height)
  expect_in_sight(tab, "main", 1366.0, 768.0)
  play = tab.bounding_box("Play")

  play_in_each(tab, "baaAaa baaaAa baaaaA")
  for address in ["/", "/?quarrel=aaaaaa"] {
    tab.visit(address)
    tab.click("New quarrel")
    expect_in_sight(tab, "main", 1366.0, 768.0)
    expect tab.bounding_box(css("main")).height > 750.0
    if address == "/" { expect tab.bounding_box("Play") == play }
  }
}
