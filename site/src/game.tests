import test_tabs { open_tab }
import ./playing { begins_on, habits, play_week }

with test_tabs

test "Undo takes back the week, and then each promise, but not a knock that came to nothing" {
  tab = open_tab("/")
  play_week(tab, "Tuesday", ["Boris", "Cleo", "Dev", "Cleo"])
  tab.click("Begin a day later")
  tab.click("Undo")
  expect habits(tab) == "petty, cruel → petty, petty → kind, petty, petty, cruel"
  tab.click("Undo")
  tab.click("Undo")
  expect habits(tab) == "petty, cruel, petty, petty, petty, cruel"
  expect tab.is_disabled("Undo") and begins_on(tab, "Tuesday")
}

test "each quarrel keeps its own half-finished week" {
  tab = open_tab("/")
  playing.knock(tab, "Agnes")
  tab.click("3. Bad Blood")
  expect habits(tab) == "cruel, cruel, cruel, petty, petty, petty" and tab.is_disabled("Undo")
  tab.click("1. The Usual Week")
  expect habits(tab) == "petty → kind, cruel, petty, petty, petty, cruel"
}
