import test_tabs { css, open_tab }

with test_tabs

test "the help says that the wheel turns all week, and how to get back" {
  tab = open_tab("/")
  tab.click("How to play")
  expect tab.has_text(css(".help"), "The wheel turns all week")
  expect tab.has_text(css(".help"), "“Back to my story”")
}

test "the keys do nothing while the help is open" {
  tab = open_tab("/")
  tab.click("How to play")
  tab.press("a")
  tab.click("Got it")
  expect tab.is_disabled("Undo") and tab.count(css(".help")) == 0
}
