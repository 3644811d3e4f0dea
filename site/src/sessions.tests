// Plays generated sessions on the page, and on a plain model that shares no code with it.
import test_tabs { BrowserTab, css, open_tab, role }
import ./model { Model }
import ./readback { expect_comic, expect_last_page, expect_page, expect_reply, named_in, people }

with test_tabs

const keys: List<Text> = ["a", "b", "c", "d", "e", "f"]
const shelf: List<Text> = ["The Usual Week", "Short Fuses", "Bad Blood", "The Long Grudge"]

type Turns = Int where 0 <= it <= 5
type Issue = Int where 0 <= it <= 3
type Times = Int where 1 <= it <= 3
type Upset = nothing | undo(Times) | reload | start_over | open(Issue)

// A week's knocks, with something that may get in the way before the week passes, or after.
data Round { turns: Turns, skipped_doors: [Bool; 6], midweek: Upset?, afterward: Upset }

fn turn(tab: BrowserTab, edit model: Model, notches: Int) {
  for _ in 0..notches { tab.press_in(role(:button, "Begin a day later"), "right") }
  model.turn(notches)
  expect_comic(tab, model)
}

fn knock(tab: BrowserTab, edit model: Model, door: Int) {
  tab.press(keys[door])
  expect_reply(tab, model, door)
  model.knock(door)
}

fn end_week(tab: BrowserTab, edit model: Model) {
  tab.press("w")
  model.end_week()
  is_over = model.quarrelers() <= 1
  expect tab.is_visible(css(".epilogue")) == is_over
  if is_over {
    expect_last_page(tab, model)
    tab.click("See the street")
  }

  expect_page(tab, model)
}

fn upset(tab: BrowserTab, edit model: Model, how: Upset) {
  match how {
    :nothing => return
    :undo(times) => for _ in 0..times {
      tab.press("u")
      model.undo()
    }
    :reload => {
      tab.reload()
      model.reload()
    }
    :start_over => {
      if not model.can_undo() { return }
      tab.click("Start over")
      tab.click("Back to week 1")
      model.start_over()
    }
    :open(issue) => {
      if issue == model.quarrel { return }
      tab.click(css("[role=tab]", text: "{issue + 1}. {shelf[issue]}"))
      model.open(issue)
    }
  }

  expect_page(tab, model)
}

fn play(tab: BrowserTab, edit model: Model, round: Round) {
  turn(tab, edit model, round.turns)
  for place in 0..6 {
    door = (model.first + place) % 6
    if not round.skipped_doors[door] { knock(tab, edit model, door) }
  }

  if round.midweek is some(how) { upset(tab, edit model, how) }
  end_week(tab, edit model)
  upset(tab, edit model, round.afterward)
}

test "the page agrees with a plain model, week after week" (issue: Issue, rounds: [Round; 5]) {
  set_time_limit(120s)
  tab = open_tab("/")
  var model = Model {}
  upset(tab, edit model, :open(issue))
  for round in rounds { play(tab, edit model, round) }
}

test "random clicks and reloads never crash the page" {
  set_time_limit(120s)
  tab = open_tab("/")
  simulate(only: [], () => tab.run_random_steps(40))
}
