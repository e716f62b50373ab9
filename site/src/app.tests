import test_tabs
import ./player { arrive }

with test_tabs

test "nothing that's done at random breaks the page" {
  set_time_limit(120s)
  me = arrive()
  me.tab.run_random_steps(60)
  expect me.tab.title() == "Carve From the Top"
}
