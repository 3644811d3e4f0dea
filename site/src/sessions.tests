// Plays generated sessions on the page, and on a plain model that shares no code with it.
import test_tabs { BrowserTab, css, open_tab, role }
import ./model { Aim, Model, Tangle, aimed, pars }
import ./playing { confirm_start_over, stored_save, titles }
import ./readback {
  expect_comic, expect_last_page, expect_page, expect_pictures, expect_reply, named_in, people,
}

with test_tabs

const keys: List<Text> = ["a", "b", "c", "d", "e", "f"]

type Turns = Int where 0 <= it <= 5
type Door = Int where 0 <= it <= 5
type Issue = Int where 0 <= it <= 4
type Times = Int where 1 <= it <= 3
type Upset = nothing | undo(Times) | reload | start_over | open(Issue) | turn_back

// A week's knocks, and one more after a further turn. Something may get in the way before the week
// passes, or after.
data Round {
  turns: Turns,
  skipped_doors: [Bool; 6],
  late_turns: Turns,
  late_door: Door,
  midweek: Upset?,
  afterward: Upset,
}

fn turn(tab: BrowserTab, edit model: Model, notches: Int) {
  saved = stored_save(tab)
  for _ in 0..notches { tab.press("right") }
  expect stored_save(tab) == saved
  model.turn(notches)
  expect_comic(tab, model)
}

fn knock(tab: BrowserTab, edit model: Model, door: Int) {
  tab.press(keys[door])
  expect_reply(tab, model, door)
  model.knock(door)
}

fn end_week(tab: BrowserTab, edit model: Model) {
  tab.press("w")
  model.end_week()
  is_over = model.is_over()
  expect tab.is_visible(css(".epilogue")) == is_over
  if is_over {
    expect_last_page(tab, model)
    tab.click("See the street")
  }

  expect_page(tab, model)
}

fn upset(tab: BrowserTab, edit model: Model, how: Upset) {
  match how {
    :nothing => return
    :undo(times) => for _ in 0..times {
      tab.press("u")
      model.undo()
    }
    :reload => {
      tab.reload()
      model.reload()
    }
    :start_over => {
      if not model.can_undo() { return }
      confirm_start_over(tab)
      model.start_over()
    }
    :open(issue) => {
      if issue == model.quarrel or issue == model.pars.size { return }
      tab.click(css("[role=tab]", text: titles[issue]))
      model.open(issue)
    }
    :turn_back => {
      if not model.is_turned_away() { return }
      tab.click("Back to my story")
      model.turn_back()
    }
  }

  expect_page(tab, model)
}

fn play(tab: BrowserTab, edit model: Model, round: Round) {
  turn(tab, edit model, round.turns)
  for place in 0..6 {
    door = (model.first + place) % 6
    if not round.skipped_doors[door] { knock(tab, edit model, door) }
  }

  turn(tab, edit model, round.late_turns)
  knock(tab, edit model, round.late_door)
  if round.midweek is some(how) { upset(tab, edit model, how) }
  end_week(tab, edit model)
  upset(tab, edit model, round.afterward)
}

// Only the four are on the shelf if the link can't be played.
fn follow_link(edit model: Model, tangle: Tangle) -> BrowserTab {
  tab = open_tab("/?quarrel={tangle.letters()}")
  if tangle.par() is some(par) { model.add_homemade(tangle, par) } else { tab.click("OK") }
  tab
}

test "the page agrees with a plain model, week after week" (
  aims: [Aim; 6],
  are_cruel: [Bool; 6],
  issue: Issue,
  rounds: [Round; 5],
) {
  set_time_limit(120s)
  var model = Model {}
  tab = follow_link(edit model, aimed(aims, are_cruel))
  upset(tab, edit model, :open(issue))
  for round in rounds { play(tab, edit model, round) }
}

// Does what the hints say, and expects to be done in the week that each of them names. The wheel is
// turned before each is read, by one more notch each time.
fn follow_hints(tab: BrowserTab, edit model: Model) {
  var forecasts = List<Text>()
  while not model.is_over() {
    turn(tab, edit model, (forecasts.size + 1) % 6)
    tab.click(role(:button, "Hint"))
    advice = tab.texts(css(".advice"))[0]
    forecasts.push(advice)

    var doors = named_in(advice)
    if advice.starts_with("Hint: Begin with ") {
      turn(tab, edit model, (doors.remove(0) - model.first).floor_mod(6))
    }

    for door in doors { knock(tab, edit model, door) }
    expect not model.game().story.promised.is_empty()
      and doors.all(door => model.game().story.promised.has(door))
    turn(tab, edit model, forecasts.size % 6)
    expect tab.texts(css(".advice"))[0].starts_with("Hint: Let the week pass.")
    expect_pictures(tab, model)
    end_week(tab, edit model)
  }

  expect model.quarrelers() == 0
  for advice in forecasts {
    expect advice.ends_with("done in week {model.game().past.size}.")
  }
}

// Generated sessions are short, and seldom win twice.
test "long games in each quarrel agree with the model, through their endings and medals" {
  set_time_limit(120s)
  issue = each(0..4)
  tab = open_tab("/")
  var model = Model {}
  upset(tab, edit model, :open(issue))

  // Two weeks are spent on one door each, and the hints take over in the middle of the third.
  for week in 0..3 {
    while model.attackers().size < 2 { turn(tab, edit model, 1) }
    knock(tab, edit model, model.attackers()[0])
    if week < 2 { end_week(tab, edit model) }
  }

  follow_hints(tab, edit model)
  expect model.game().past.size > pars[issue]
  for how in [Upset.reload, :undo(2), :open((issue + 1) % 4), :open(issue), :start_over] {
    upset(tab, edit model, how)
  }

  follow_hints(tab, edit model)
  expect model.bests[issue] == pars[issue]
}

test "homemade games agree with the model, through a break, Undo, the hints and both medals" {
  set_time_limit(120s)
  (tangle, wastes_a_week) = each(
    (Tangle { victims: [1, 0, 0, 0, 0, 0], harms: [1, 1, 1, 2, 2, 1] }, true),
    (Tangle { victims: [1, 2, 0, 2, 1, 2], harms: [1, 2, 1, 2, 1, 2] }, true),
    (Tangle { victims: [1, 2, 3, 4, 0, 0], harms: [2, 1, 1, 1, 1, 2] }, false),
  )
  var model = Model {}
  tab = follow_link(edit model, tangle)

  // Everyone but Agnes is called on, which leaves her in a ring.
  for _ in 0..2 {
    for door in 1..6 { knock(tab, edit model, door) }
    expect_page(tab, model)
    end_week(tab, edit model)
  }

  expect model.is_over() and model.quarrelers() > 1
  for how in [Upset.open(0), :reload, :open(4), :undo(2)] { upset(tab, edit model, how) }
  follow_hints(tab, edit model)
  expect (model.game().past.size > model.pars[4]) == wastes_a_week
  upset(tab, edit model, :start_over)
  follow_hints(tab, edit model)
  expect model.bests[4] == model.pars[4]
}

// Generated sessions seldom last until a version can blame just one.
test "in each week of a slow game, every door answers every version as the model does" {
  set_time_limit(120s)
  tab = open_tab("/")
  var model = Model {}
  upset(tab, edit model, :open(each(0..4)))
  while not model.is_over() {
    while model.attackers().size < 2 { turn(tab, edit model, 1) }
    knock(tab, edit model, model.attackers()[0])
    for _ in 0..6 {
      turn(tab, edit model, 1)
      if model.is_turned_away() {
        for door in 0..6 { knock(tab, edit model, door) }
      }
    }

    end_week(tab, edit model)
  }
}
