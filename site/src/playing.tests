// Steps that the page tests share.
import test_tabs { BrowserTab, css, open_blank_tab }

pub fn open_with(saved: Str, browser: Str = "tab") -> BrowserTab {
  tab = open_blank_tab(browser: browser)
  tab.store(:local, "progress", saved)
  tab.visit("/")
  tab
}

pub fn begins_on(tab: BrowserTab, day: Str) -> Bool {
  tab.texts(css(".caption"))[0].starts_with("It all began on {day},")
}

pub fn turn_to(tab: BrowserTab, day: Str) {
  for _ in 0..5 {
    if not begins_on(tab, day) { tab.click("Begin a day later") }
  }

  expect begins_on(tab, day)
}

pub fn knock(tab: BrowserTab, name: Str) { tab.click("Knock on {name}’s door") }

pub fn play_week(tab: BrowserTab, day: Str, doors: [Str]) {
  turn_to(tab, day)
  for name in doors { knock(tab, name) }
  tab.click("Let the week pass")
}

pub fn habits(tab: BrowserTab) -> Text { tab.texts(css(".habit")).join(", ").replace("is ", "") }

// Leaves Dev and Fitz petty in the first quarrel, and everyone else kind.
pub fn play_two_weeks(tab: BrowserTab) {
  play_week(tab, "Monday", ["Agnes", "Boris", "Edie"])
  play_week(tab, "Saturday", ["Fitz", "Boris", "Cleo"])
}

// Presses each of the keys, which have spaces between them.
pub fn press_keys(tab: BrowserTab, keys: Str) {
  for key in keys.words() { tab.press(key) }
}

pub fn shows_loss(tab: BrowserTab) -> Bool {
  tab.has_text(css("body"), "Some of your saved progress couldn't be read.")
}

pub fn open_title(tab: BrowserTab) -> Text { tab.texts(css("[role=tab][aria-selected=true]"))[0] }

// Its label grows when it has a medal.
pub fn open_your_own(tab: BrowserTab) { tab.click(css("[role=tab]", text: "Your Own")) }

// Fills in the editor, from a tangle that's spelled as in a link.
pub fn fill_in(tab: BrowserTab, letters: Str) {
  people = ["Agnes", "Boris", "Cleo", "Dev", "Edie", "Fitz"]
  for seat, name in people {
    tab.type("{name}’s target", people[letters.lower_ascii()[seat] - 'a'])
    tab.type("{name}’s habit", if letters[seat] < 'a' { "cruel" } else { "petty" })
  }
}
