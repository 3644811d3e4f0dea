import test_tabs { css, open_tab }
import ./casefile { Casefile, Move }
import ./playing { begins_on, confirm_start_over, habits, open_with, play_week, put_save, save_of }

with test_tabs

test "Undo takes back the week, and then each promise, but not a knock that came to nothing" {
  tab = open_tab("/")
  play_week(tab, "Tuesday", ["Boris", "Cleo", "Dev", "Cleo"])
  tab.click("Begin a day later")
  tab.click("Undo")
  expect habits(tab) == "petty, cruel → petty, petty → kind, petty, petty, cruel"
  tab.click("Undo")
  tab.click("Undo")
  expect habits(tab) == "petty, cruel, petty, petty, petty, cruel"
  expect tab.is_disabled("Undo") and begins_on(tab, "Tuesday")
}

test "a reload keeps the week's version and its promises" {
  tab = open_tab("/")
  playing.turn_to(tab, "Thursday")
  playing.knock(tab, "Dev")
  tab.reload()
  tab.click("Let the week pass")
  expect begins_on(tab, "Thursday") and habits(tab) == "petty, cruel, petty, kind, petty, cruel"
}

test "starting over asks first" {
  tab = open_tab("/")
  play_week(tab, "Monday", ["Agnes"])
  tab.click("Start over")
  tab.click("Cancel")
  expect tab.is_visible("Week 2")
  confirm_start_over(tab)
  expect tab.is_visible("Week 1") and habits(tab).starts_with("petty")
}

test "two tabs share one mediation, and can't tell two versions in a week" {
  (first, second) = (open_tab("/"), open_tab("/"))
  playing.knock(second, "Dev")
  playing.turn_to(first, "Thursday")
  playing.knock(first, "Dev")
  expect begins_on(second, "Thursday") and second.count(css(".speech")) == 0
  playing.knock(second, "Agnes")
  playing.knock(second, "Fitz")
  expect habits(first) == "petty, cruel, petty, petty → kind, petty, cruel → petty"
}

test "saved moves that break the rules change nobody" {
  moves: List<Move> = [:knock(:agnes, :cleo), :knock(:agnes, :agnes), :knock(:dev, :dev), :end_week]
  tab = open_with(save_of(:usual_week, Casefile { moves }))
  expect habits(tab) == "kind, cruel, petty, petty, petty, cruel"

  put_save(tab, "nonsense")
  tab.reload()
  expect tab.is_visible("Week 1")
}

test "the game goes on in a browser that can't save" {
  tab = open_tab("/")
  tab.set_storage_full(true)
  play_week(tab, "Monday", ["Agnes", "Boris"])
  expect habits(tab) == "kind, petty, petty, petty, petty, cruel"
}

test "Undo skips saved moves that came to nothing" {
  moves: List<Move> = [:end_week, :knock(:agnes, :agnes), :knock(:agnes, :cleo), :knock(:dev, :dev)]
  tab = open_with(save_of(:usual_week, Casefile { moves }))
  tab.click("Undo")
  expect habits(tab) == "petty, cruel, petty, petty, petty, cruel" and tab.is_disabled("Undo")
}

test "starting over spares a quarrel that another tab opened while it was asking" {
  (first, second) = (open_tab("/"), open_tab("/"))
  first.click("3. Bad Blood")
  play_week(first, "Monday", ["Agnes"])
  first.click("1. The Usual Week")
  play_week(first, "Monday", ["Agnes"])
  first.click("Start over")
  second.click("3. Bad Blood")
  first.click("Back to week 1")
  expect second.is_visible("Week 2")
  second.click("1. The Usual Week")
  expect second.is_visible("Week 1")
}
