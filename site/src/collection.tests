import test_tabs { BrowserTab, css, open_blank_tab, open_tab }
import ./keys { win_five_on_one_late }
import ./layout/windows { expect_in_sight }
import ./playing { habits, open_title, open_your_own, press_keys }

with test_tabs

test "each homemade quarrel keeps its game and medal, and is listed to reopen" {
  set_time_limit(120s)
  tab = open_tab("/?quarrel=baaaaa")
  press_keys(tab, win_five_on_one_late)
  tab.visit("/?quarrel=cCdaaa")
  press_keys(tab, "a w")
  tab.click("3. Bad Blood")
  tab.reload()
  expect open_title(tab) == "3. Bad Blood"

  open_your_own(tab)
  expect tab.is_visible("Week 2") and tab.count(css(".medal")) == 0
  expect habits(tab) == "kind, cruel, petty, petty, petty, petty"
  tab.click("New quarrel")
  expect tab.texts(css(".entry small")) == ["cCdaaa", "baaaaa"]
  expect tab.texts(css(".entry b")) == ["Par: 2 weeks", "Par: 2 weeks"]
  expect tab.texts(css(".entry:has(.medal) small")) == ["baaaaa"]
  expect tab.texts(css(".result")) == ["Kind in 3 weeks"] and tab.count(css(".perfect")) == 0
  expect tab.texts(css(".entry:has(.arrow[data-conduct=cruel]) small")) == ["cCdaaa"]
  tab.click("Cancel")
  expect tab.is_visible("Week 2")

  tab.click("New quarrel")
  tab.click(css(".entry:has(.medal)"))
  expect tab.is_visible("Your medal: Kind in 3 weeks") and tab.is_visible("Read the last page")
  tab.visit("/?quarrel=BCDEAa")
  tab.press("a")
  tab.click("New quarrel")
  expect tab.texts(css(".entry small")) == ["BCDEAa", "baaaaa", "cCdaaa"]
  expect tab.texts(css(".entry b"))[0] == "Par: 6 weeks"
}

test "one of the four isn't listed, though it came by a link" {
  tab = open_tab("/?quarrel=cDfabE")
  press_keys(tab, "a b e w")
  open_your_own(tab)
  expect tab.has_text(css(".collection"), "None yet.") and tab.count(css(".entry")) == 0
}

fn play_in_each(tab: BrowserTab, tangles: Str) {
  for letters in tangles.words() {
    tab.visit("/?quarrel={letters}")
    tab.press("f")
  }
}

test "the editor's list uses the window's height, and then scrolls by itself" {
  set_time_limit(120s)
  tab = open_blank_tab()
  tab.resize(1366, 768)
  play_in_each(tab, "baaaaa Baaaaa bAaaaa BAaaaa baAaaa")
  tab.click("New quarrel")
  expect tab.texts(css(".entry small")) == ["baAaaa", "BAaaaa", "bAaaaa", "Baaaaa", "baaaaa"]
  list = tab.bounding_box(css(".collection ul"))
  expect_in_sight(tab, ".entry", 1366.0, list.y + list.height)
  expect_in_sight(tab, "main", 1366.0, 768.0)
  play = tab.bounding_box("Play")

  play_in_each(tab, "baaAaa baaaAa baaaaA")
  for address in ["/", "/?quarrel=aaaaaa"] {
    tab.visit(address)
    tab.click("New quarrel")
    expect_in_sight(tab, "main", 1366.0, 768.0)
    expect tab.bounding_box(css("main")).height > 750.0
    if address == "/" { expect tab.bounding_box("Play") == play }
  }
}
