import test_tabs { open_tab }

with test_tabs

test "clicking, typing and reloading at random never breaks the page" {
  set_time_limit(120s)
  tab = open_tab("/")
  tab.run_random_steps(100)
}
