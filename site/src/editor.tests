import test_tabs { BrowserTab, css, open_tab }
import ./keys { win_five_on_one }
import ./playing { fill_in, habits, open_title, open_your_own, press_keys, stored_save }

with test_tabs

fn outlook(tab: BrowserTab) -> Text { tab.texts(css(".outlook"))[0] }

fn drawn(tab: BrowserTab) -> Text {
  tab.attribute(css(".preview .tangle"), "aria-label") else panic("the wheel has a label")
}

test "a tangle shows its par as it's edited, and can be played for a star" {
  tab = open_tab("/")
  open_your_own(tab)
  fill_in(tab, "baaaaa")
  expect outlook(tab) == "Can be kind in 2 weeks"
  tab.type("Agnes’s habit", "cruel")
  expect outlook(tab) == "Can be kind in 3 weeks"
  expect drawn(tab).starts_with("Agnes is cruel to Boris, Boris is petty to Agnes, Cleo is petty")
  expect tab.count(css(".preview .arrow[data-conduct=cruel]")) == 1

  tab.type("Agnes’s habit", "petty")
  tab.click("Play")
  press_keys(tab, win_five_on_one)
  expect tab.texts(css(".epilogue h2")) == ["The circle turns kind"]
  expect tab.texts(css("[role=tab]:has(.medal.perfect)")) == ["Your Own"]
  tab.click(css(".epilogue button", text: "New quarrel"))
  expect outlook(tab) == "Can be kind in 2 weeks" and tab.count(css("dialog")) == 0
}

test "a ring can't be played, whoever is cruel, until somebody aims elsewhere" {
  tab = open_tab("/")
  open_your_own(tab)
  for ring in ["bcdefa", "bCdeFa", "BCDEFA"] {
    fill_in(tab, ring)
    expect outlook(tab) == "No version would soften anybody" and tab.is_disabled("Play")
  }

  fill_in(tab, "bcdefb")
  expect outlook(tab) == "Can be kind in 3 weeks"
  tab.click("Play")
  tab.press("a")
  expect tab.has_text(css(".speech"), "Agnes: So it’s all my fault")
}

test "nobody is offered as their own target" {
  tab = open_tab("/")
  open_your_own(tab)
  options = "[aria-label=\"Cleo’s target\"]:has(option[value=NAME])"
  for who in Neighbor.all {
    expect (tab.count(css(options.replace("NAME", who.name))) == 1) == (who != :cleo)
  }
}

test "the editor's keys never play the game, and Cancel changes nothing" {
  tab = open_tab("/")
  press_keys(tab, "a w right b")
  tab.click("Hint")
  before = (tab.screen(), stored_save(tab))
  tab.click(each("Your Own", "New quarrel"))
  expect open_title(tab) == "Your Own"
  press_keys(tab, "c e w u u")
  fill_in(tab, "baaaaa")
  for key in "left right a b c d e f w u".words() { tab.press_in("Dev’s target", key) }
  if each(false, true) { tab.press("escape") } else { tab.click("Cancel") }
  expect (tab.screen(), stored_save(tab)) == before
}

test "a quarrel can be tangled and played by keys alone" {
  tab = open_tab("/")
  tab.press_in("New quarrel", "enter")
  press_keys(tab, "tab down tab b")
  expect drawn(tab).starts_with("Agnes is cruel to Boris, Boris is cruel to Dev")
  tab.press_in("Play", "enter")
  tab.press("a")
  expect open_title(tab) == "Your Own" and habits(tab).starts_with("cruel → petty, cruel, petty")
}

test "a tangle that equals one of the four opens that quarrel's game" {
  tab = open_tab("/")
  tab.click("3. Bad Blood")
  press_keys(tab, "a w")
  tab.click("1. The Usual Week")
  open_your_own(tab)
  fill_in(tab, "BDAfce")
  tab.click("Play")
  expect open_title(tab) == "3. Bad Blood" and tab.is_visible("Week 2")
}

test "Your Own shows the homemade quarrel that was last open, though it has no move" {
  tab = open_tab("/")
  open_your_own(tab)
  fill_in(tab, "BCDEAa")
  tab.click("Play")
  tab.click("3. Bad Blood")
  tab.reload()
  open_your_own(tab)
  expect tab.is_visible("Can all six be kind in 6 weeks?")
}

test "a draft outlasts another tab's moves, and playing it spares them" {
  (first, second) = (open_tab("/"), open_tab("/"))
  open_your_own(first)
  fill_in(first, "BCDEAa")
  press_keys(second, "a w")
  first.click("Play")
  expect second.is_visible("Can all six be kind in 6 weeks?")
  first.click("1. The Usual Week")
  expect first.is_visible("Week 2")
}

test "each surprise has the par that was asked for, and differs from the one before" {
  set_time_limit(120s)
  weeks = each(2..6)
  tab = open_tab("/")
  open_your_own(tab)
  tab.type("Par of the surprise", "{weeks} weeks")
  for _ in 0..10 {
    before = drawn(tab)
    tab.click("Surprise me")
    expect outlook(tab) == "Can be kind in {weeks} weeks" and drawn(tab) != before
  }
}

test "the editor begins with the quarrel's opening, and stays until a quarrel's tab is clicked" {
  tab = open_tab("/")
  tab.click("3. Bad Blood")
  press_keys(tab, "a w")
  expect habits(tab).starts_with("petty,")
  tab.click("New quarrel")
  expect drawn(tab).starts_with("Agnes is cruel to Boris,")
    and tab.value("Par of the surprise") == "3"
  tab.type("Agnes’s habit", "petty")
  open_your_own(tab)
  expect drawn(tab).starts_with("Agnes is petty to Boris,")
  tab.click("3. Bad Blood")
  expect tab.count(css(".editor")) == 0 and tab.is_visible("Week 2")
}
