import json
import test_tabs { css, open_tab, wait }
import ./casefile { Casefile, Progress }
import ./neighbors { Neighbor }
import ./playing { begins_on, habits, knock, open_with }

with test_tabs

test "a week can be played from the keyboard" {
  tab = open_tab("/")
  for key in ["right", "right", "left", "b", "c", "u", "w"] { tab.press(key) }
  expect begins_on(tab, "Tuesday") and habits(tab) == "petty, petty, petty, petty, petty, cruel"
}

test "an arrow key among the quarrels doesn't turn the wheel too" {
  tab = open_tab("/")
  tab.press_in("1. The Usual Week", "right")
  expect tab.is_visible("Can all six be kind in 2 weeks?") and begins_on(tab, "Monday")
}

test "the keys do nothing while the help is open" {
  tab = open_tab("/")
  tab.click("How to play")
  tab.press("a")
  tab.click("Got it")
  expect tab.is_disabled("Undo") and tab.count(css(".help")) == 0
}

test "the help says that the wheel turns all week, and how to get back" {
  tab = open_tab("/")
  tab.click("How to play")
  expect tab.has_text(css(".help"), "The wheel turns all week")
  expect tab.has_text(css(".help"), "“Back to my story”")
}

test "the page fits a phone, a tablet and a laptop" {
  tab = open_tab("/")
  tab.press("b")
  for width in [340, 760, 1030, 1366] {
    tab.resize(width, 768)
    wait(1s)
    expect not tab.overflows_horizontally(css("html"))
  }
}

// Wins one promise a week until the circle breaks, which makes for a long last page.
fn slow_game() -> Progress {
  var progress = Progress()
  progress.open(:long_grudge)
  while progress.talks().circle().ending() is none {
    for who in Neighbor.all {
      progress.add(:knock(who, who))
      progress.add(:end_week)
    }
  }

  progress
}

test "every dialog opens with its heading in sight, however short the window" {
  set_time_limit(120s)
  (width, height) = each((1366, 650), (340, 560), (740, 340))
  tab = open_with(json.encode(slow_game()))
  tab.resize(width, height)
  for button in ["How to play", "Start over", "Read the last page"] {
    tab.click(button)
    wait(1s)
    (frame, heading) = (tab.bounding_box(css("dialog")), tab.bounding_box(css("dialog h2")))
    expect 0.0 <= frame.y <= heading.y and heading.y + heading.height <= F64(height)
    tab.press("escape")
  }
}

test "a key changes the page exactly when its button is enabled" {
  (key, button) = each(("w", "Let the week pass"), ("u", "Undo"))
  tab = open_tab("/")
  for earlier in each("", "a", "aw", "au").chars { tab.press("{earlier}") }

  // Fitz is provoked in all of these, so his reply is all that the knock leaves.
  tab.click("Hint")
  knock(tab, "Fitz")
  (before, is_enabled) = (tab.screen(), tab.is_enabled(button))
  tab.press(key)
  expect (tab.screen() != before) == is_enabled
}
