import test_tabs { BrowserTab, css, open_tab }
import ./keys { strand_fitz }
import ./playing { begins_on, habits, knock, press_keys, stored_save }

with test_tabs

test "a week can be played from the keyboard" {
  tab = open_tab("/")
  for key in ["right", "right", "left", "b", "c", "u", "w"] { tab.press(key) }
  expect begins_on(tab, "Tuesday") and habits(tab) == "petty, petty, petty, petty, petty, cruel"
}

test "a key changes the page exactly when its button is enabled" {
  (key, button) = each(("w", "Let the week pass"), ("u", "Undo"))
  tab = open_tab("/")
  for earlier in each("", "a", "aw", "au").chars { tab.press("{earlier}") }

  // Fitz is provoked in all of these, so his reply is all that the knock leaves.
  tab.click("Hint")
  knock(tab, "Fitz")
  (before, is_enabled) = (tab.screen(), tab.is_enabled(button))
  tab.press(key)
  expect (tab.screen() != before) == is_enabled
}

fn hold(tab: BrowserTab, key: Str, repeats: Int) {
  tab.key_down(key)
  for _ in 0..repeats { tab.key_repeat(key) }
  tab.key_up(key)
}

test "a held U takes back one move, and the next press takes back another" {
  tab = open_tab("/")
  press_keys(tab, strand_fitz)
  hold(tab, "u", 12)
  expect tab.is_visible("Week 3") and habits(tab) == "kind, kind, kind, petty, kind, petty"
  tab.press("u")
  expect tab.is_visible("Week 2")
  expect tab.has_text(css(".advice"), "Fitz, Boris and Cleo will soften.")
}

test "a held A leaves Agnes's promise to be read" {
  tab = open_tab("/")
  hold(tab, "a", 2)
  expect tab.texts(css(".speech"))
    == ["Agnes: Oh dear. I do come across as rather a drip. I shall stick to tulips."]
}

test "a held arrow goes on turning the wheel" {
  tab = open_tab("/")
  hold(tab, "right", 2)
  expect begins_on(tab, "Thursday")
}

// It tries every letter, and so will cover a shortcut that's added later.
test "holding a key is the same as pressing it once, except for the arrows" {
  set_time_limit(120s)
  earlier = each("", "a b w e", strand_fitz)
  repeats = each(1, 5)
  (held, pressed) = (open_tab("/", browser: "held"), open_tab("/", browser: "pressed"))
  for tab in [held, pressed] { press_keys(tab, earlier) }
  for key in "left right a b c d e f g h i j k l m n o p q r s t u v w x y z".words() {
    hold(held, key, repeats)
    presses = if key == "left" or key == "right" { 1 + repeats } else { 1 }
    for _ in 0..presses { pressed.press(key) }
    expect held.screen() == pressed.screen()
    expect stored_save(held) == stored_save(pressed)
  }
}

test "Enter, held on Undo, takes back one move" {
  tab = open_tab("/")
  press_keys(tab, "a b e")
  tab.focus("Undo")
  hold(tab, "enter", 5)
  expect habits(tab) == "petty → kind, cruel → petty, petty, petty, petty, cruel"
}
