// What becomes of saved progress when it isn't what this tab last saw.
import test_tabs { open_tab }
import ./playing { knock }

with test_tabs

test "Undo spares a quarrel that another tab has only just opened" {
  tab = open_tab("/")
  knock(tab, "Agnes")
  newest = `{"quarrel":"bad_blood","casefiles":{"bad_blood":{"moves":[{"knock":["agnes","agnes"]},"end_week"]}}}`
  tab.store(:local, "progress", newest, is_heard: false)
  tab.click("Undo")
  expect tab.is_visible("Week 2") and tab.stored(:local, "progress") == newest
}
