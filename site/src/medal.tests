import json
import test_tabs { BrowserTab, css, open_tab }
import ./casefile { Casefile }
import ./playing { play_two_weeks, play_week }
import ./quarrels { the_four }

with test_tabs

fn take_four_weeks(tab: BrowserTab) {
  play_week(tab, "Monday", ["Agnes"])
  play_two_weeks(tab)
  play_week(tab, "Saturday", ["Dev", "Fitz"])
}

test "a medal shows the best result so far" {
  tab = open_tab("/")
  take_four_weeks(tab)
  expect tab.texts(css(".score")) == ["It took you 4 weeks. It can be done in 3."]
  tab.click("Try it again")
  expect tab.attribute(css(".medal"), "aria-label") == "Kind in 4 weeks"

  play_two_weeks(tab)
  play_week(tab, "Saturday", ["Dev", "Fitz"])
  tab.click("Try it again")
  take_four_weeks(tab)
  tab.reload()
  expect tab.attribute(css(".medal"), "aria-label") == "Kind in a perfect 3 weeks"
}

test "a broken circle earns no medal" {
  tab = open_tab("/")
  play_two_weeks(tab)
  play_week(tab, "Saturday", ["Dev"])
  tab.click("Next: Short Fuses")
  expect tab.count(css(".medal")) == 0 and tab.is_visible("Can all six be kind in 2 weeks?")
}

fn save_best(tab: BrowserTab, weeks: Int) {
  tab.store(
    :local,
    "progress",
    `{"casefiles":{"usual_week":{"best_weeks":WEEKS}}}`.replace("WEEKS", "{weeks}"),
  )
  tab.reload()
}

test "a saved result earns a medal only if a game can really take that long" {
  tab = open_tab("/")
  for weeks in [-5, 0, 2, 8, 1000000] {
    save_best(tab, weeks)
    expect tab.count(css(".medal")) == 0
  }

  save_best(tab, 7)
  expect tab.attribute(css(".medal"), "aria-label") == "Kind in 7 weeks"
}

test "a real result replaces an impossible one" {
  tab = open_tab("/")
  save_best(tab, -5)
  take_four_weeks(tab)
  expect tab.attribute(css(".medal"), "aria-label") == "Kind in 4 weeks"
}

test "a medal's weeks can be read without a mouse" {
  tab = open_tab("/")
  save_best(tab, 5)
  expect tab.has_text(css("main"), "5 weeks")
}

test "whatever a tooltip says is on a button, or is written out for the keyboard to reach" {
  place = each(0..the_four.size)
  quarrel = the_four[place]
  weeks = quarrel.par() + each(0, 2)
  tab = open_tab("/")
  casefile = json.encode(Casefile { best_weeks: weeks })
  tab.store(:local, "progress", "\{\"casefiles\":\{\"{quarrel.key()}\":{casefile}\}\}")
  for _ in 0..place { tab.press_in(css("[role=tab][aria-selected=true]"), "right") }

  // The medal has the only tooltip that the focus can't reach.
  out_of_reach = css("[data-tip]:not(button)")
  expect tab.count(out_of_reach) == 1
  tip = tab.attribute(out_of_reach, "data-tip") else panic("it was found by that attribute")
  expect tip.contains("{weeks} weeks") and tab.has_text(css("main"), tip)
}
