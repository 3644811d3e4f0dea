import test_tabs { css, open_tab }
import ./keys { break_usual_week }
import ./playing { confirm_start_over, habits, play_week, press_keys, stored_save }

with test_tabs

test "starting over asks first" {
  tab = open_tab("/")
  play_week(tab, "Monday", ["Agnes"])
  tab.click("Start over")
  tab.click("Cancel")
  expect tab.is_visible("Week 2")
  confirm_start_over(tab)
  expect tab.is_visible("Week 1") and habits(tab).starts_with("petty")
}

test "starting over spares a quarrel that another tab opened while it was asking" {
  (first, second) = (open_tab("/"), open_tab("/"))
  first.click("3. Bad Blood")
  play_week(first, "Monday", ["Agnes"])
  first.click("1. The Usual Week")
  play_week(first, "Monday", ["Agnes"])
  first.click("Start over")
  second.click("3. Bad Blood")
  first.click("Back to week 1")
  expect second.is_visible("Week 2")
  second.click("1. The Usual Week")
  expect second.is_visible("Week 1")
}

test "Try it again asks before it wipes a broken circle, but not a kind one" {
  tab = open_tab("/")
  press_keys(tab, break_usual_week)
  tab.click("Try it again")
  expect tab.has_text(css("dialog:not(.epilogue)"), "Undo can take the last week back")
  tab.click("Cancel")
  expect tab.texts(css(".epilogue h2")) == ["The circle breaks"]

  tab.click("See the street")
  press_keys(tab, "u f w")
  expect tab.has_text(css(".score"), "It took you 3 weeks.")
  tab.click("Try it again")
  expect tab.count(css("dialog")) == 0 and tab.is_visible("Week 1")
  expect tab.count(css(".medal.perfect")) == 1
}

test "declining to try a broken circle again changes nothing, and accepting starts over" {
  tab = open_tab("/")
  press_keys(tab, break_usual_week)
  before = (tab.screen(), stored_save(tab))
  tab.click("Try it again")
  if each(false, true) { tab.press("escape") } else { tab.click("Cancel") }
  expect (tab.screen(), stored_save(tab)) == before

  tab.click("Try it again")
  tab.click("Back to week 1")
  expect tab.count(css("dialog")) == 0 and tab.is_visible("Week 1") and tab.is_disabled("Undo")
  tab.press("f")
  expect tab.is_enabled("Undo")
}
