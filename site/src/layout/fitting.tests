// Nothing is too wide: the page for its window, or a button's words for the button.
import test_tabs { BrowserTab, css, open_tab, wait }
import ../keys { win_usual_week }
import ../playing { open_with, press_keys }
import ./windows { Pointer, crowded_save, open_window }

with test_tabs

test "the page fits a phone, a tablet and a laptop" {
  tab = open_tab("/")
  tab.press("b")
  for width in [340, 760, 1030, 1366] {
    tab.resize(width, 768)
    wait(1s)
    expect not tab.overflows_horizontally(css("html"))
  }
}

test "the editor fits a phone, a tablet and a laptop" {
  tab = open_with(`{"casefiles":{"BCDEAa":{"best_weeks":6}}}`)
  tab.click("New quarrel")
  for width in [340, 720, 1020, 1366] {
    tab.resize(width, 768)
    expect not tab.overflows_horizontally(css("html"))
    expect not tab.overflows_horizontally(css(".editor"))
  }
}

// These steps land on each width at which the layout changes, where there's least room.
fn expect_words_to_fit(tab: BrowserTab) {
  for width in List.filled_by(57, step => 320 + 20 * step) + [1680, 1920] {
    tab.resize(width, 700)
    expect not tab.overflows_horizontally(css("button"))
  }
}

test "every button's words fit it, on every screen and at every width" {
  set_time_limit(120s)
  tab = open_window(1920, 700, each(Pointer.finger, Pointer.mouse), saved: crowded_save)
  (keys, button) = each(
    ("a f right", ""),
    ("a f w", ""),
    ("a", "Start over"),
    ("", "How to play"),
    ("", "New quarrel"),
  )
  press_keys(tab, keys)
  if button != "" { tab.click(button) }
  expect_words_to_fit(tab)
}

test "the main button's words fit it on a tablet and on a small phone" {
  set_time_limit(120s)
  (width, height) = each((1024, 768), (1024, 700), (1100, 768), (320, 568))
  tab = open_window(width, height, :finger)
  tab.press("a")
  expect not tab.overflows_horizontally("Let the week pass")
  press_keys(tab, win_usual_week)
  tab.click("See the street")
  expect not tab.overflows_horizontally("Read the last page")
}
