import test_tabs { BrowserTab, css, open_tab }
import ./playing { begins_on, habits, press_keys }

with test_tabs

fn hold(tab: BrowserTab, key: Str, repeats: Int) {
  tab.key_down(key)
  for _ in 0..repeats { tab.key_repeat(key) }
  tab.key_up(key)
}

test "a held U takes back one move, and the next press takes back another" {
  tab = open_tab("/")
  press_keys(tab, "a b e w left f b c w d")
  hold(tab, "u", 12)
  expect tab.is_visible("Week 3") and habits(tab) == "kind, kind, kind, petty, kind, petty"
  tab.press("u")
  expect tab.is_visible("Week 2")
  expect tab.has_text(css(".advice"), "Fitz, Boris and Cleo will soften.")
}

test "a held A leaves Agnes's promise to be read" {
  tab = open_tab("/")
  hold(tab, "a", 2)
  expect tab.texts(css(".speech"))
    == ["Agnes: Oh dear. I do come across as rather a drip. I shall stick to tulips."]
}

test "a held arrow goes on turning the wheel" {
  tab = open_tab("/")
  hold(tab, "right", 2)
  expect begins_on(tab, "Thursday")
}
