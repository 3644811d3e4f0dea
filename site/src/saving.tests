import json
import test_tabs { BrowserTab, css, open_tab }
import ./casefile { Casefile, Move, Progress }
import ./neighbors { Neighbor }
import ./playing {
  begins_on, confirm_start_over, habits, knock, open_next, open_title, open_with, play_week,
  press_keys, put_save, save_of, stored_save, turn_to,
}
import ./quarrels { Quarrel }

with test_tabs

test "a reload keeps the week's version and its promises" {
  tab = open_tab("/")
  turn_to(tab, "Thursday")
  knock(tab, "Dev")
  tab.reload()
  tab.click("Let the week pass")
  expect begins_on(tab, "Thursday") and habits(tab) == "petty, cruel, petty, kind, petty, cruel"
}

test "progress is saved as exactly this text" {
  tab = open_tab("/")
  press_keys(tab, "a w")
  tab.visit("/?quarrel=baaaaa")
  tab.press("c")
  expect stored_save(tab)
    == `{"quarrel":{"homemade":"baaaaa"},"casefiles":{"usual_week":{"moves":[{"knock":["agnes","agnes"]},"end_week"]},"baaaaa":{"moves":[{"knock":["agnes","cleo"]}]}},"recent":["baaaaa"]}`
}

// Players have text like this. Casefiles are kept under the quarrels' names, which the check of
// saved types doesn't follow, so don't change it to suit the code.
const real_save = """
  \{"quarrel":"long_grudge","casefiles":\{
  "usual_week":\{"moves":[\{"knock":["agnes","agnes"]\},"end_week"],"best_weeks":7\},
  "short_fuses":\{"moves":[\{"knock":["agnes","boris"]\}],"best_weeks":2\},
  "bad_blood":\{"moves":[\{"knock":["boris","cleo"]\},"end_week"],"best_weeks":8\},
  "long_grudge":\{"moves":[\{"knock":["edie","edie"]\},"end_week",\{"knock":["fitz","fitz"]\}],"best_weeks":10\}\}\}
  """

test "a real save opens with each quarrel's game and medal" {
  tab = open_with(real_save)
  for (expected, medal) in [
    ("cruel, cruel, cruel, petty, petty, cruel → petty", "Kind in 10 weeks"),
    ("kind, cruel, petty, petty, petty, cruel", "Kind in 7 weeks"),
    ("petty, cruel → petty, petty, cruel, cruel, petty", "Kind in a perfect 2 weeks"),
    ("cruel, cruel, petty, petty, petty, petty", "Kind in 8 weeks"),
  ] {
    expect habits(tab) == expected and tab.is_visible("Your medal: {medal}")
    open_next(tab)
    if open_title(tab) == "Your Own" { tab.press("right") }
  }
}

test "saved moves that break the rules change nobody" {
  moves: List<Move> = [:knock(:agnes, :cleo), :knock(:agnes, :agnes), :knock(:dev, :dev), :end_week]
  tab = open_with(save_of(:usual_week, Casefile { moves }))
  expect habits(tab) == "kind, cruel, petty, petty, petty, cruel"

  put_save(tab, "nonsense")
  tab.reload()
  expect tab.is_visible("Week 1")
}

test "Undo skips saved moves that came to nothing" {
  moves: List<Move> = [:end_week, :knock(:agnes, :agnes), :knock(:agnes, :cleo), :knock(:dev, :dev)]
  tab = open_with(save_of(:usual_week, Casefile { moves }))
  tab.click("Undo")
  expect habits(tab) == "petty, cruel, petty, petty, petty, cruel" and tab.is_disabled("Undo")
}

test "the game goes on in a browser that can't save" {
  tab = open_tab("/")
  tab.set_storage_full(true)
  play_week(tab, "Monday", ["Agnes", "Boris"])
  expect habits(tab) == "kind, petty, petty, petty, petty, cruel"
}

test "weeks that couldn't be saved are saved with the next move, once there's room" {
  tab = open_tab("/")
  play_week(tab, "Monday", ["Agnes"])
  tab.set_storage_full(true)
  play_week(tab, "Monday", ["Boris"])
  tab.set_storage_full(false)
  knock(tab, "Edie")
  tab.reload()
  expect habits(tab) == "kind, petty, petty, petty, petty → kind, cruel"
}

test "two tabs share one mediation, and can't tell two versions in a week" {
  (first, second) = (open_tab("/"), open_tab("/"))
  knock(second, "Dev")
  turn_to(first, "Thursday")
  knock(first, "Dev")
  expect begins_on(second, "Thursday") and second.count(css(".speech")) == 0
  knock(second, "Agnes")
  knock(second, "Fitz")
  expect habits(first) == "petty, cruel, petty, petty → kind, petty, cruel → petty"
}

test "Undo spares a quarrel that another tab has only just opened" {
  tab = open_tab("/")
  knock(tab, "Agnes")
  newest = `{"quarrel":"bad_blood","casefiles":{"bad_blood":{"moves":[{"knock":["agnes","agnes"]},"end_week"]}}}`
  put_save(tab, newest, is_heard: false)
  tab.click("Undo")
  expect tab.is_visible("Week 2") and stored_save(tab) == newest
}

// Each game has a promise to keep and another to win at Edie's door, unless it's over.
type Stage = first_week | second_week | other_quarrel | over
type Press = knock | end_week | undo | start_over | try_again

fn progress_at(stage: Stage) -> Progress {
  var played = Progress()
  if stage == :other_quarrel { played.open(Quarrel.bad_blood) }
  played.add(:knock(:agnes, :agnes))
  if stage == :second_week {
    played.add(:end_week)
    played.add(:knock(:agnes, :boris))
  } else if stage == :over {
    finish_week(edit played, :agnes, [:boris, :edie])
    finish_week(edit played, :fitz, [:fitz, :boris, :cleo])
    finish_week(edit played, :dev, [:dev, :fitz])
  }

  played
}

fn finish_week(edit played: Progress, start: Neighbor, doors: [Neighbor]) {
  for door in doors { played.add(:knock(start, door)) }
  played.add(:end_week)
}

table is_offered(press: Press, stage: Stage) -> Bool {
  :undo or :start_over | _     => true
  :try_again           | :over => true
  :try_again           | _     => false
  _                    | :over => false
  _                    | _     => true
}

fn make_press(tab: BrowserTab, press: Press) {
  match press {
    :knock => knock(tab, "Edie")
    :end_week => tab.click("Let the week pass")
    :undo => tab.click("Undo")
    :start_over => confirm_start_over(tab)
    :try_again => for label in ["Read the last page", "Try it again"] { tab.click(label) }
  }
}

test "a press changes the saved game exactly when that's the game on the screen" {
  set_time_limit(120s)
  shown = Stage.all[each(0..Stage.all.size)]
  newest = Stage.all[each(0..Stage.all.size)]
  press = Press.all[each(0..Press.all.size)]
  if not is_offered(press, shown) { return }

  tab = open_with(json.encode(progress_at(shown)))
  saved = json.encode(progress_at(newest))
  put_save(tab, saved, is_heard: false)
  make_press(tab, press)
  expect (stored_save(tab) != saved) == (shown == newest)

  // Either way, the page now shows what's saved.
  now = habits(tab)
  tab.reload()
  expect habits(tab) == now
}
