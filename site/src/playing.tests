// Steps and questions that the page tests share.
import json
import test_tabs { BrowserTab, css, open_blank_tab }
import ./casefile { Casefile }
import ./quarrels { Quarrel }

// Saves.

// The page hears this as another tab's save, unless `is_heard` is false.
pub fn put_save(tab: BrowserTab, text: Str, is_heard: Bool = true) {
  tab.store(:local, "progress", text, is_heard: is_heard)
}

pub fn open_with(saved: Str, address: Str = "/", browser: Str = "tab") -> BrowserTab {
  tab = open_blank_tab(browser: browser)
  put_save(tab, saved)
  tab.visit(address)
  tab
}

// A save that has nothing but one quarrel's casefile.
pub fn save_of(quarrel: Quarrel, casefile: Casefile) -> Text {
  "\{\"casefiles\":\{\"{quarrel.key()}\":{json.encode(casefile)}\}\}"
}

pub fn stored_save(tab: BrowserTab) -> Text? { tab.stored(:local, "progress") }

pub fn stored_damage(tab: BrowserTab) -> Text? { tab.stored(:local, "progress.unread") }

pub fn shows_loss(tab: BrowserTab) -> Bool {
  tab.has_text(css("body"), "Some of your saved progress couldn't be read.")
}

// The tabs and the editor.

pub const titles: List<Text> = [
  "1. The Usual Week", "2. Short Fuses", "3. Bad Blood", "4. The Long Grudge", "Your Own",
]

const open_one = "[role=tab][aria-selected=true]"

pub fn open_title(tab: BrowserTab) -> Text { tab.texts(css(open_one))[0] }

pub fn open_next(tab: BrowserTab) { tab.press_in(css(open_one), "right") }

// Its label grows when it has a medal.
pub fn open_your_own(tab: BrowserTab) { tab.click(css("[role=tab]", text: "Your Own")) }

// Fills in the editor, from a tangle that's spelled as in a link.
pub fn fill_in(tab: BrowserTab, letters: Str) {
  people = ["Agnes", "Boris", "Cleo", "Dev", "Edie", "Fitz"]
  for seat, name in people {
    tab.type("{name}’s target", people[letters.lower_ascii()[seat] - 'a'])
    tab.type("{name}’s habit", if letters[seat] < 'a' { "cruel" } else { "petty" })
  }
}

// The game.

pub fn begins_on(tab: BrowserTab, day: Str) -> Bool {
  tab.texts(css(".caption"))[0].starts_with("It all began on {day},")
}

pub fn habits(tab: BrowserTab) -> Text { tab.texts(css(".habit")).join(", ").replace("is ", "") }

// Presses each of the keys, which have spaces between them.
pub fn press_keys(tab: BrowserTab, keys: Str) {
  for key in keys.words() { tab.press(key) }
}

pub fn turn_to(tab: BrowserTab, day: Str) {
  for _ in 0..5 {
    if not begins_on(tab, day) { tab.click("Begin a day later") }
  }

  expect begins_on(tab, day)
}

// Clicks the wheel, this far from its middle in the picture's own units.
pub fn click_at(tab: BrowserTab, across: F64, down: F64) {
  tab.point_at(css(".dial"), across, down)
  tab.pointer_down()
  tab.pointer_up()
}

pub fn knock(tab: BrowserTab, name: Str) { tab.click("Knock on {name}’s door") }

pub fn play_week(tab: BrowserTab, day: Str, doors: [Str]) {
  turn_to(tab, day)
  for name in doors { knock(tab, name) }
  tab.click("Let the week pass")
}

// Leaves Dev and Fitz petty in the first quarrel, and everyone else kind.
pub fn play_two_weeks(tab: BrowserTab) {
  play_week(tab, "Monday", ["Agnes", "Boris", "Edie"])
  play_week(tab, "Saturday", ["Fitz", "Boris", "Cleo"])
}

pub fn confirm_start_over(tab: BrowserTab) {
  tab.click("Start over")
  tab.click("Back to week 1")
}
