// A save that's damaged keeps all that can be read.
import test_tabs { BrowserTab, css }
import ./playing { habits, open_with }

with test_tabs

const message = "Some of your saved progress couldn't be read."
const misspelled = `{"quarrel":"short_fuses","casefiles":{"usual_week":{"moves":[],"best_weeks":3},"short_fuses":{"moves":[{"knock":["agnes","boris"]},"end_week",{"knock":["agnes","borris"]},{"knock":["agnes","agnes"]}],"best_weeks":2},"bad_blood":{"moves":[{"knock":["boris","cleo"]},"end_week"],"best_weeks":"eight"}}}`

fn shows_message(tab: BrowserTab) -> Bool { tab.has_text(css("body"), message) }

fn open_quarrel(tab: BrowserTab) -> Text { tab.texts(css("[role=tab][aria-selected=true]"))[0] }

fn starred(tab: BrowserTab) -> List<Text> { tab.texts(css("[role=tab]:has(.medal.perfect)")) }

test "a misspelled move and an unreadable medal cost only themselves" {
  tab = open_with(misspelled)
  expect starred(tab) == ["1. The Usual Week", "2. Short Fuses"] and shows_message(tab)
  expect open_quarrel(tab) == "2. Short Fuses" and tab.is_visible("Week 2")
  expect habits(tab) == "petty, petty, petty, cruel, cruel, petty"

  tab.press("a")
  tab.reload()
  expect habits(tab) == "petty → kind, petty, petty, cruel, cruel, petty"
  expect starred(tab) == ["1. The Usual Week", "2. Short Fuses"] and not shows_message(tab)
  tab.click("3. Bad Blood")
  expect tab.is_visible("Week 2") and tab.count(css(".medal")) == 2
  expect tab.stored(:local, "progress.unread") == misspelled
}

test "an unknown quarrel opens the first one, with its star" {
  tab = open_with(`{"quarrel":"a_fifth","casefiles":{"usual_week":{"best_weeks":3}}}`)
  expect starred(tab) == ["1. The Usual Week"] and shows_message(tab)
  expect open_quarrel(tab) == "1. The Usual Week" and tab.is_visible("Week 1")
}

test "text that can't be read at all starts afresh, and says so" {
  cut_short = `{"quarrel":`
  tab = open_with(cut_short)
  expect tab.count(css(".medal")) == 0 and shows_message(tab)
  expect open_quarrel(tab) == "1. The Usual Week" and tab.is_visible("Week 1")
  tab.press("a")
  expect tab.stored(:local, "progress.unread") == cut_short
}
