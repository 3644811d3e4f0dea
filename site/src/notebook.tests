import test_tabs { BrowserTab, css, open_tab }
import ./keys { pass_par }
import ./neighbors { Neighbor }
import ./playing { confirm_start_over, knock, open_title, play_two_weeks, play_week, press_keys }

with test_tabs

test "the hint keeps up with the week's knocks" {
  tab = open_tab("/")
  play_two_weeks(tab)
  tab.click("Hint")
  expect tab.texts(css(".advice"))
    == ["Hint: Begin with Dev, and call on Dev and Fitz. You can be done in week 3."]
  knock(tab, "Dev")
  expect tab.texts(css(".advice")) == ["Hint: Call on Fitz. You can be done in week 3."]
  knock(tab, "Fitz")
  expect tab.has_text(css(".advice"), "Hint: Let the week pass.")
}

test "the hint says to undo a knock that would strand someone, and goes when the week passes" {
  tab = open_tab("/")
  play_week(tab, "Monday", ["Agnes", "Boris", "Edie"])
  tab.click("Hint")
  play_week(tab, "Monday", ["Boris", "Cleo"])
  expect not tab.has_text(css(".advice"), "Hint:")
  knock(tab, "Dev")
  tab.click("Hint")
  expect tab.has_text(css(".advice"), "Hint: Undo a knock.")
  tab.click("Undo")
  expect tab.has_text(css(".advice"), "call on Fitz. You can be done in week 4.")
}

test "W leaves the hint up if the week can't pass" {
  tab = open_tab("/")
  tab.click("Hint")
  tab.press("w")
  expect tab.has_text(css(".advice"), "Hint:")
}

test "the hint stays through starting over, and goes when another quarrel opens" {
  tab = open_tab("/")
  tab.press("a")
  tab.click("Hint")
  expect tab.texts(css(".advice")) == ["Hint: Call on Boris and Edie. You can be done in week 3."]
  confirm_start_over(tab)
  expect tab.texts(css(".advice"))
    == ["Hint: Begin with Agnes, and call on Agnes, Boris and Edie. You can be done in week 3."]
  for title in ["2. Short Fuses", "1. The Usual Week"] {
    tab.click(title)
    advice = tab.texts(css(".advice"))[0]
    expect advice.starts_with("Turn the wheel, then knock.") and not advice.contains("Hint")
  }
}

fn follow_hint(tab: BrowserTab) {
  tab.click("Hint")
  advice = tab.texts(css(".advice"))[0]
  (opening, some(calls)) = advice.cut_text("call on") else panic("the hint names no doors")
  start = Neighbor.all.first_where(who => opening.contains(who.title))
    else panic("the hint names no beginning")
  play_week(tab, start.day, Neighbor.all.map(who => who.title).filter(name => calls.contains(name)))
}

test "following the hints turns every quarrel kind in the fewest weeks" {
  set_time_limit(120s)
  tab = open_tab("/")
  for (weeks, way_on) in [
    (3, "Next: Short Fuses"),
    (2, "Next: Bad Blood"),
    (3, "Next: The Long Grudge"),
    (4, "Next: Your Own"),
  ] {
    for _ in 0..weeks { follow_hint(tab) }
    expect tab.texts(css(".score"))
      == ["It took you {weeks} weeks. Nobody could have done it faster."]
    tab.click(way_on)
  }

  expect tab.count(css(".medal.perfect")) == 4
  expect open_title(tab) == "Your Own" and tab.is_visible("Play") and tab.count(css("dialog")) == 0
}

test "the challenge changes once the week's number is above par" {
  tab = open_tab("/")
  press_keys(tab, pass_par)
  expect tab.is_visible("Week 4")
  expect tab.is_visible("Past the perfect 3 weeks. Can all six still be kind?")
  tab.press("u")
  expect tab.is_visible("Week 3") and tab.is_visible("Can all six be kind in 3 weeks?")
}
