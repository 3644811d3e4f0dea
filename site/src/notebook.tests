import test_tabs { css, open_tab }
import ./keys { pass_par }
import ./playing { confirm_start_over, knock, play_two_weeks, play_week, press_keys }

with test_tabs

test "the hint keeps up with the week's knocks" {
  tab = open_tab("/")
  play_two_weeks(tab)
  tab.click("Hint")
  expect tab.texts(css(".advice"))
    == ["Hint: Begin with Dev, and call on Dev and Fitz. You can be done in week 3."]
  knock(tab, "Dev")
  expect tab.texts(css(".advice")) == ["Hint: Call on Fitz. You can be done in week 3."]
  knock(tab, "Fitz")
  expect tab.has_text(css(".advice"), "Hint: Let the week pass.")
}

test "the hint says to undo a knock that would strand someone, and goes when the week passes" {
  tab = open_tab("/")
  play_week(tab, "Monday", ["Agnes", "Boris", "Edie"])
  tab.click("Hint")
  play_week(tab, "Monday", ["Boris", "Cleo"])
  expect not tab.has_text(css(".advice"), "Hint:")
  knock(tab, "Dev")
  tab.click("Hint")
  expect tab.has_text(css(".advice"), "Hint: Undo a knock.")
  tab.click("Undo")
  expect tab.has_text(css(".advice"), "call on Fitz. You can be done in week 4.")
}

test "W leaves the hint up if the week can't pass" {
  tab = open_tab("/")
  tab.click("Hint")
  tab.press("w")
  expect tab.has_text(css(".advice"), "Hint:")
}

test "the challenge changes once the week's number is above par" {
  tab = open_tab("/")
  press_keys(tab, pass_par)
  expect tab.is_visible("Week 4")
  expect tab.is_visible("Past the perfect 3 weeks. Can all six still be kind?")
  tab.press("u")
  expect tab.is_visible("Week 3") and tab.is_visible("Can all six be kind in 3 weeks?")
}

test "the hint stays through starting over, and goes when another quarrel opens" {
  tab = open_tab("/")
  tab.press("a")
  tab.click("Hint")
  expect tab.texts(css(".advice")) == ["Hint: Call on Boris and Edie. You can be done in week 3."]
  confirm_start_over(tab)
  expect tab.texts(css(".advice"))
    == ["Hint: Begin with Agnes, and call on Agnes, Boris and Edie. You can be done in week 3."]
  for title in ["2. Short Fuses", "1. The Usual Week"] {
    tab.click(title)
    advice = tab.texts(css(".advice"))[0]
    expect advice.starts_with("Turn the wheel, then knock.") and not advice.contains("Hint")
  }
}
