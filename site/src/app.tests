import test_tabs { open_tab }

with test_tabs

test "clicking about at random breaks nothing" {
  set_time_limit(120s)
  tab = open_tab("/")
  tab.run_random_steps(120)
}
