// What's in sight without scrolling. The first test goes through whole games at every size, and
// each of the rest adds something that those games don't reach.
import json
import test_tabs { css, open_blank_tab, role, wait }
import ../casefile { Progress }
import ../keys { win_usual_week }
import ../neighbors { Neighbor }
import ../playing { open_with, press_keys }
import ./windows {
  crowded_save, every_medal, expect_in_sight, expect_week_in_sight, find_willing, open_window,
  sample_tangle,
}

with test_tabs

// One promise a week takes the game past par, and on to a warning and a break.
test "in any quarrel, every week is in sight with every medal, and its buttons suit a finger" {
  set_time_limit(120s)
  (width, height) = each((390, 844), (1024, 700), (1366, 768))
  (open, sample) = each((0, 0), (1, 0), (2, 0), (3, 0), (4, 0), (4, 1), (4, 2), (4, 3))
  tab = open_window(width, height, :finger, saved: every_medal(open, sample_tangle(sample)))
  expect tab.count(css(".medal.perfect")) == 5
  while tab.is_visible("Let the week pass") {
    door = find_willing(tab)[0]
    for keys in ["", door, "right {door}"] {
      press_keys(tab, keys)
      expect_week_in_sight(tab, width, height)
    }

    tab.press_in(role(:button, "Hint"), "enter")
    expect_week_in_sight(tab, width, height)
    tab.press("w")
  }

  tab.click("See the street")
  expect_week_in_sight(tab, width, height)
  for button in tab.bounding_boxes(css(".actions button, .blame button, .door")) {
    expect button.width >= 44.0 and button.height >= 44.0
  }
}

test "the week is in sight after a win, and past par with the wheel turned away" {
  set_time_limit(120s)
  (width, height) = each((390, 844), (1024, 700))
  tab = open_window(width, height, :finger)
  press_keys(tab, win_usual_week)
  tab.click("Try it again")
  tab.reload()
  expect_week_in_sight(tab, width, height)
  for key in "a right w b w b w right c right".words() {
    tab.press(key)
    expect_week_in_sight(tab, width, height)
  }

  expect tab.is_visible("Week 4") and tab.is_visible("Back to my story")
  expect tab.texts(css(".notebook small")) == [
    "Past the perfect 3 weeks. Can all six still be kind?",
    "Your medal: Kind in a perfect 3 weeks",
  ]
}

test "on a phone, the longest warning is in sight with every medal, and so is the break" {
  set_time_limit(120s)
  tab = open_window(390, 844, :finger, saved: crowded_save)
  press_keys(tab, "a f")
  expect tab.has_text(css(".advice"), "That leaves Agnes, Boris, Cleo, Dev and Edie.")
  expect_week_in_sight(tab, 390, 844)
  tab.press("w")
  tab.click("See the street")
  expect tab.is_visible("The circle breaks")
  expect_week_in_sight(tab, 390, 844)
}

test "on a phone, a week is played by taps without scrolling, and the comic comes next" {
  set_time_limit(120s)
  tab = open_blank_tab()
  tab.add_touch_screen()
  tab.resize(390, 844)
  tab.visit("/")
  expect_week_in_sight(tab, 390, 844)
  doors = tab.bounding_box(css(".doors"))

  tab.finger_down(css(".dial"), 125.0, 72.0)
  tab.finger_up()
  tab.tap("Knock on Cleo’s door")
  expect tab.has_text(css(".speech"), "I’ll bake something proper.")
  expect_week_in_sight(tab, 390, 844)
  tab.tap("Let the week pass")
  expect tab.is_visible("Week 2") and tab.bounding_box(css(".doors")) == doors
  expect tab.bounding_box(css(".comic")).y < 900.0
}

test "every button fits a window of 1024 by 700, with a message too" {
  set_time_limit(120s)
  tab = open_with(crowded_save)
  tab.resize(1024, 700)
  tab.visit(each("/", "/?quarrel=aaaaaa"))
  for keys in ["", "a f", "right", "w", "escape"] {
    press_keys(tab, keys)
    wait(1s)
    expect_in_sight(tab, "button", 1024.0, 700.0)
    expect not tab.overflows_horizontally(css(".actions .primary"))
  }

  tab.click("New quarrel")
  expect_in_sight(tab, "button, select", 1024.0, 700.0)
}

// Wins one promise a week until the circle breaks, which makes for a long last page.
fn slow_game() -> Progress {
  var progress = Progress()
  progress.open(:long_grudge)
  while progress.talks().circle().ending() is none {
    for who in Neighbor.all {
      progress.add(:knock(who, who))
      progress.add(:end_week)
    }
  }

  progress
}

test "every dialog opens with its heading in sight, however short the window" {
  set_time_limit(120s)
  (width, height) = each((1366, 650), (340, 560), (740, 340))
  tab = open_with(json.encode(slow_game()))
  tab.resize(width, height)
  for button in ["How to play", "Start over", "Read the last page"] {
    tab.click(button)
    wait(1s)
    (frame, heading) = (tab.bounding_box(css("dialog")), tab.bounding_box(css("dialog h2")))
    expect 0.0 <= frame.y <= heading.y and heading.y + heading.height <= F64(height)
    tab.press("escape")
  }
}
