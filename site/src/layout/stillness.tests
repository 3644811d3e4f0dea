// Turning the wheel moves no button, so each stays under the finger that was about to press it.
import test_tabs { css, open_blank_tab, role, wait }
import ../playing { press_keys, titles }
import ./windows { Pointer, expect_in_sight, find_willing, open_window, sample_tangle }

with test_tabs

test "turning moves no door or button in the four quarrels, and the habits stay in sight" {
  set_time_limit(120s)
  (width, height, pointer) = each((1366, 768, Pointer.mouse), (1024, 700, Pointer.finger))
  tab = open_window(width, height, pointer)
  for place in [0, 1, 3, 2] {
    tab.click(titles[place])
    before = tab.bounding_boxes(css("button"))
    for _ in 0..6 {
      tab.press("right")
      expect tab.bounding_boxes(css("button")) == before
      expect_in_sight(tab, ".door, .habit, .caption", F64(width), F64(height))
    }
  }

  tab.press("right")
  expect tab.texts(css(".caption"))[5]
    == "The next Monday, fuming over Cleo’s baking, Agnes hosed Boris from head to foot."
}

test "in any quarrel and week, turning moves no button, whatever the reply, advice or hint" {
  set_time_limit(120s)
  (width, height, pointer) = each((1366, 768, Pointer.mouse), (1024, 700, Pointer.finger))
  tab = open_window(width, height, pointer)
  tab.visit("/?quarrel={sample_tangle(each(0..6)).letters()}")
  others = css("button:not(.back)")
  while tab.is_visible("Let the week pass") {
    doors = find_willing(tab)
    for door in doors[1..] { tab.press(door) }
    for _ in 0..2 {
      before = tab.bounding_boxes(others)
      for _ in 0..6 {
        tab.press("right")
        expect tab.bounding_boxes(others) == before
      }

      expect_in_sight(tab, ".door, .habit", F64(width), F64(height))
      tab.press_in(role(:button, "Hint"), "enter")
    }

    tab.press("w")
  }
}

// The homemade quarrel has the longest line of blame, hint and advice.
test "Back to my story is in sight, and moves no other button as it comes and goes" {
  set_time_limit(120s)
  (width, height) = each((1024, 700), (390, 844))
  (address, keys, wants_hint) =
    each(("/", "", false), ("/?quarrel=baaaaa", "", true), ("/?quarrel=Baaaaa", "c d e f", false))
  tab = open_blank_tab()
  tab.resize(width, height)
  tab.visit(address)
  tab.click("Knock on Agnes’s door")
  press_keys(tab, keys)
  if wants_hint { tab.click("Hint") }
  others = css("button:not(.back)")
  wait(1s)
  before = tab.bounding_boxes(others)
  for _ in 0..5 {
    tab.click(role(:button, "Begin a day later"))
    tab.press("b")
    wait(1s)
    expect_in_sight(tab, ".back, .actions button", F64(width), F64(height))
    expect tab.bounding_boxes(others) == before
    back = tab.bounding_box("Back to my story")
    expect not tab.bounding_boxes(css(".rider, .blame")).any(part => part.overlaps(back))
  }

  tab.hover("Begin a day earlier")
  wait(1s)
  expect not tab.bounding_box(role(:tooltip)).overlaps(tab.bounding_box("Back to my story"))
  tab.click("Back to my story")
  wait(1s)
  expect tab.bounding_boxes(others) == before
}
