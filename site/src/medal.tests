import test_tabs { BrowserTab, css, open_tab }
import ./casefile { Casefile }
import ./playing { open_next, open_with, play_two_weeks, play_week, put_save, save_of }
import ./quarrels { the_four }

with test_tabs

fn take_four_weeks(tab: BrowserTab) {
  play_week(tab, "Monday", ["Agnes"])
  play_two_weeks(tab)
  play_week(tab, "Saturday", ["Dev", "Fitz"])
}

test "a medal shows the best result so far" {
  tab = open_tab("/")
  take_four_weeks(tab)
  expect tab.texts(css(".score")) == ["It took you 4 weeks. It can be done in 3."]
  tab.click("Try it again")
  expect tab.attribute(css(".medal"), "aria-label") == "Kind in 4 weeks"

  play_two_weeks(tab)
  play_week(tab, "Saturday", ["Dev", "Fitz"])
  tab.click("Try it again")
  take_four_weeks(tab)
  tab.reload()
  expect tab.attribute(css(".medal"), "aria-label") == "Kind in a perfect 3 weeks"
}

test "a broken circle earns no medal" {
  tab = open_tab("/")
  play_two_weeks(tab)
  play_week(tab, "Saturday", ["Dev"])
  tab.click("Next: Short Fuses")
  expect tab.count(css(".medal")) == 0 and tab.is_visible("Can all six be kind in 2 weeks?")
}

test "a saved result earns a medal only if a game can really take that long" {
  weeks = each(-5, 0, 2, 7, 8, 1000000)
  tab = open_with(save_of(:usual_week, Casefile { best_weeks: weeks }))
  if weeks == 7 {
    expect tab.attribute(css(".medal"), "aria-label") == "Kind in 7 weeks"
  } else {
    expect tab.count(css(".medal")) == 0
  }
}

test "a real result replaces an impossible one" {
  tab = open_with(save_of(:usual_week, Casefile { best_weeks: -5 }))
  take_four_weeks(tab)
  expect tab.attribute(css(".medal"), "aria-label") == "Kind in 4 weeks"
}

test "a medal's weeks can be read without a mouse" {
  tab = open_with(save_of(:usual_week, Casefile { best_weeks: 5 }))
  expect tab.has_text(css("main"), "5 weeks")
}

test "whatever a tooltip says is on a button, or is written out for the keyboard to reach" {
  place = each(0..the_four.size)
  quarrel = the_four[place]
  weeks = quarrel.par() + each(0, 2)
  tab = open_tab("/")
  put_save(tab, save_of(quarrel, Casefile { best_weeks: weeks }))
  for _ in 0..place { open_next(tab) }

  // The medal has the only tooltip that the focus can't reach.
  out_of_reach = css("[data-tip]:not(button)")
  expect tab.count(out_of_reach) == 1
  tip = tab.attribute(out_of_reach, "data-tip") else panic("it was found by that attribute")
  expect tip.contains("{weeks} weeks") and tab.has_text(css("main"), tip)
}
