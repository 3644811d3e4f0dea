import test_tabs { css, open_tab, wait }
import ./keys { win_as_in_readme, win_in_six_weeks, win_long_grudge }
import ./playing { knock, open_title, play_two_weeks, play_week, press_keys, stored_save, turn_to }

with test_tabs

test "the circle turns kind, and the last page lists the versions that were told" {
  tab = open_tab("/")
  play_two_weeks(tab)
  play_week(tab, "Thursday", ["Dev", "Fitz"])
  expect tab.texts(css(".epilogue h2")) == ["The circle turns kind"]
  expect tab.texts(css(".epilogue li")) == [
    "In week 1 you said Agnes did. Agnes, Boris and Edie softened.",
    "In week 2 you said Fitz did. Fitz, Boris and Cleo softened.",
    "In week 3 you said Dev did. Dev and Fitz softened.",
  ]
  expect tab.count(css(".portrait [data-mood=happy]")) == 6
  tab.click("See the street")
  expect tab.count(css(".stamp", text: "Kindness")) == 6
  expect tab.texts(css(".blame p")) == ["This version blames nobody."]

  tab.click("Read the last page")
  tab.click("Try it again")
  expect tab.is_visible("Week 1") and tab.count(css(".epilogue")) == 0
}

test "leaving one neighbor behind breaks the circle, after a warning, and can be undone" {
  tab = open_tab("/")
  play_two_weeks(tab)
  knock(tab, "Dev")
  expect tab.has_text(css(".advice"), "That leaves only Fitz.")
  tab.click("Let the week pass")
  expect tab.texts(css(".epilogue h2")) == ["The circle breaks"]
  expect tab.has_text(css(".moral"), "Fitz is still at it")
  expect tab.attribute(css(".portrait [data-mood=peeved]"), "data-who") == "fitz"

  tab.press("escape")
  expect tab.has_text(css(".comic"), "even after Fitz’s goose, Edie painted Boris as royalty.")
  tab.click("Undo")
  knock(tab, "Fitz")
  expect tab.has_text(css(".advice"), "That’s everyone!")
}

test "the notebook warns that two will be left, and the last page names both" {
  tab = open_tab("/?quarrel=baaaaa")
  press_keys(tab, "c d e f")
  expect tab.has_text(css(".advice"), "That leaves Agnes and Boris.")
  tab.press("w")
  expect tab.texts(css(".epilogue h2")) == ["The circle breaks"]
  expect tab.has_text(css(".moral"), "Agnes and Boris are still at it")
  tab.click("See the street")
  press_keys(tab, "u u a w b f w")
  expect tab.has_text(css(".score"), "It took you 2 weeks.")
}

test "a quarrel of six weeks earns a star, which stays when it breaks with five left" {
  tab = open_tab("/?quarrel=BCDEAa")
  expect tab.is_visible("Can all six be kind in 6 weeks?")
  press_keys(tab, win_in_six_weeks)
  expect tab.count(css(".medal.perfect")) == 1
  tab.click("Try it again")
  turn_to(tab, "Monday")
  press_keys(tab, "a f w")
  expect tab.has_text(css(".moral"), "Agnes, Boris, Cleo, Dev and Edie are still at it")
  expect tab.count(css(".portrait [data-mood=peeved]")) == 5
  expect tab.attribute(css(".portrait [data-mood=happy]"), "data-who") == "fitz"
  expect tab.count(css(".medal.perfect")) == 1
}

test "the last page doesn't accuse someone whose kindness began the version" {
  tab = open_tab("/")
  play_two_weeks(tab)
  turn_to(tab, "Monday")
  expect tab.texts(css(".blame p")) == ["This version blames Dev and Fitz."]
  play_week(tab, "Monday", ["Fitz", "Dev"])
  expect tab.texts(css(".epilogue li"))[2] == "In week 3 you said Dev did. Fitz and Dev softened."
}

test "the last page opens at its headline on a phone that's held sideways" {
  tab = open_tab("/")
  tab.resize(740, 340)
  play_two_weeks(tab)
  play_week(tab, "Saturday", ["Dev", "Fitz"])
  wait(1s)
  expect tab.bounding_box(css(".epilogue h2")).y >= 0.0

  tab.press("tab")
  expect tab.is_focused("See the street")
}

test "a last page that was left doesn't come back by itself" {
  (first, second) = (open_tab("/"), open_tab("/"))
  play_two_weeks(first)
  play_week(first, "Saturday", ["Dev", "Fitz"])
  first.click("Try it again")
  play_two_weeks(second)
  play_week(second, "Saturday", ["Dev"])
  expect second.count(css(".epilogue")) == 1 and first.count(css(".epilogue")) == 0
}

test "the last page closes for good when another tab takes its ending away" {
  (first, second) = (open_tab("/"), open_tab("/"))
  play_two_weeks(first)
  play_week(first, "Saturday", ["Dev", "Fitz"])
  second.click("3. Bad Blood")
  second.click("1. The Usual Week Kind in a perfect 3 weeks")
  expect first.count(css(".epilogue")) == 0 and first.is_visible("Read the last page")
}

test "once the circle is kind, a knock gets small talk, and W only opens the last page again" {
  tab = open_tab("/")
  press_keys(tab, win_as_in_readme)
  tab.click("See the street")
  expect tab.is_disabled("Hint")
  saved = stored_save(tab)
  tab.press("e")
  expect tab.texts(css(".speech")) == ["Edie: That was my angry period. I’ve moved on."]
  tab.press("w")
  expect tab.count(css(".epilogue li")) == 3 and stored_save(tab) == saved
}

test "The Long Grudge's last page leads to the homemade quarrel that was last open" {
  tab = open_tab("/?quarrel=baaaaa")
  tab.click("4. The Long Grudge")
  press_keys(tab, win_long_grudge)
  expect tab.texts(css(".score")) == ["It took you 4 weeks. Nobody could have done it faster."]
  tab.click("Next: Your Own")
  expect open_title(tab) == "Your Own" and tab.count(css(".editor")) == 0
  expect tab.is_visible("Week 1") and tab.is_visible("Can all six be kind in 2 weeks?")
  expect tab.texts(css(".caption"))[0]
    == "It all began on Wednesday, when Cleo served Agnes the burnt bun."
}
