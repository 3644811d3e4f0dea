import test_tabs { open_tab }

with test_tabs

test "random clicks and reloads never crash the page" {
  set_time_limit(120s)
  tab = open_tab("/")
  simulate(only: [], () => tab.run_random_steps(40))
}
