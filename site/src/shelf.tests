import test_tabs { BrowserTab, css, open_tab }
import ./neighbors { Neighbor }
import ./playing { begins_on, habits, knock, open_title, play_week, titles, turn_to }

with test_tabs

test "each quarrel keeps its own half-finished week" {
  tab = open_tab("/")
  knock(tab, "Agnes")
  tab.click("3. Bad Blood")
  expect habits(tab) == "cruel, cruel, cruel, petty, petty, petty" and tab.is_disabled("Undo")
  tab.click("1. The Usual Week")
  expect habits(tab) == "petty → kind, cruel, petty, petty, petty, cruel"
}

test "opening a quarrel with no promise leaves the wheel where a reload turned it" {
  tab = open_tab("/")
  turn_to(tab, "Thursday")
  knock(tab, "Dev")
  tab.reload()
  tab.click("3. Bad Blood")
  expect begins_on(tab, "Thursday")
}

fn follow_hint(tab: BrowserTab) {
  tab.click("Hint")
  advice = tab.texts(css(".advice"))[0]
  (opening, some(calls)) = advice.cut_text("call on") else panic("the hint names no doors")
  start = Neighbor.all.first_where(who => opening.contains(who.title))
    else panic("the hint names no beginning")
  play_week(tab, start.day, Neighbor.all.map(who => who.title).filter(name => calls.contains(name)))
}

test "following the hints turns every quarrel kind in the fewest weeks" {
  set_time_limit(120s)
  tab = open_tab("/")
  for (weeks, way_on) in [
    (3, "Next: Short Fuses"),
    (2, "Next: Bad Blood"),
    (3, "Next: The Long Grudge"),
    (4, "Next: Your Own"),
  ] {
    for _ in 0..weeks { follow_hint(tab) }
    expect tab.texts(css(".score"))
      == ["It took you {weeks} weeks. Nobody could have done it faster."]
    tab.click(way_on)
  }

  expect tab.count(css(".medal.perfect")) == 4
  expect open_title(tab) == "Your Own" and tab.is_visible("Play") and tab.count(css("dialog")) == 0
}

test "after a click on a quarrel's tab, an arrow turns the wheel" {
  tab = open_tab("/")
  tab.click("3. Bad Blood")
  tab.press("right")
  expect open_title(tab) == "3. Bad Blood" and begins_on(tab, "Tuesday")
}

test "the arrows turn the wheel after a click or a tap on any tab, wherever the focus was" {
  set_time_limit(120s)
  (is_touch, was_among_tabs) = (each(false, true), each(false, true))
  tab = open_tab("/")

  // The first is open already.
  for title in titles[..4] {
    if was_among_tabs { tab.focus(css("[aria-selected=true]")) }
    if is_touch { tab.tap(title) } else { tab.click(title) }
    tab.press("right")
    expect open_title(tab) == title and begins_on(tab, "Tuesday")
    tab.press("left")
    expect open_title(tab) == title and begins_on(tab, "Monday")
  }
}

test "the arrows move among the tabs for someone who came by the Tab key" {
  tab = open_tab("/")
  if each(false, true) { tab.click(titles[0]) }
  tab.press("tab")
  for key in ["enter", "right", "space", "right", "right", "left"] { tab.press(key) }
  expect open_title(tab) == titles[2] and tab.is_focused(titles[2]) and begins_on(tab, "Monday")
}
