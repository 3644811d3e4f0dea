import json
import test_tabs { css, open_tab, wait }
import ./casefile { Casefile, Progress }
import ./neighbors { Neighbor }
import ./playing { open_with }

with test_tabs

test "the page fits a phone, a tablet and a laptop" {
  tab = open_tab("/")
  tab.press("b")
  for width in [340, 760, 1030, 1366] {
    tab.resize(width, 768)
    wait(1s)
    expect not tab.overflows_horizontally(css("html"))
  }
}

// Wins one promise a week until the circle breaks, which makes for a long last page.
fn slow_game() -> Progress {
  var progress = Progress()
  progress.open(:long_grudge)
  while progress.talks().circle().ending() is none {
    for who in Neighbor.all {
      progress.add(:knock(who, who))
      progress.add(:end_week)
    }
  }

  progress
}

test "every dialog opens with its heading in sight, however short the window" {
  set_time_limit(120s)
  (width, height) = each((1366, 650), (340, 560), (740, 340))
  tab = open_with(json.encode(slow_game()))
  tab.resize(width, height)
  for button in ["How to play", "Start over", "Read the last page"] {
    tab.click(button)
    wait(1s)
    (frame, heading) = (tab.bounding_box(css("dialog")), tab.bounding_box(css("dialog h2")))
    expect 0.0 <= frame.y <= heading.y and heading.y + heading.height <= F64(height)
    tab.press("escape")
  }
}

test "random clicks and reloads never crash the page" {
  set_time_limit(120s)
  tab = open_tab("/")
  simulate(only: [], () => tab.run_random_steps(40))
}
