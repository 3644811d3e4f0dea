import test_tabs { css, open_tab }
import ./playing { begins_on, open_title, titles }

with test_tabs

test "after a click on a quarrel's tab, an arrow turns the wheel" {
  tab = open_tab("/")
  tab.click("3. Bad Blood")
  tab.press("right")
  expect open_title(tab) == "3. Bad Blood" and begins_on(tab, "Tuesday")
}

test "the arrows turn the wheel after a click or a tap on any tab, wherever the focus was" {
  set_time_limit(120s)
  (is_touch, was_among_tabs) = (each(false, true), each(false, true))
  tab = open_tab("/")

  // The first is open already.
  for title in titles[..4] {
    if was_among_tabs { tab.focus(css("[aria-selected=true]")) }
    if is_touch { tab.tap(title) } else { tab.click(title) }
    tab.press("right")
    expect open_title(tab) == title and begins_on(tab, "Tuesday")
    tab.press("left")
    expect open_title(tab) == title and begins_on(tab, "Monday")
  }
}

test "the arrows move among the tabs for someone who came by the Tab key" {
  tab = open_tab("/")
  if each(false, true) { tab.click(titles[0]) }
  tab.press("tab")
  for key in ["enter", "right", "space", "right", "right", "left"] { tab.press(key) }
  expect open_title(tab) == titles[2] and tab.is_focused(titles[2]) and begins_on(tab, "Monday")
}

test "an arrow key among the quarrels doesn't turn the wheel too" {
  tab = open_tab("/")
  tab.press_in("1. The Usual Week", "right")
  expect tab.is_visible("Can all six be kind in 2 weeks?") and begins_on(tab, "Monday")
}
