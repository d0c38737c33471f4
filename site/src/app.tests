// Clicks, typing and reloads all over the page.
import test_tabs
import ./steps { judge_example, open_example }

with test_tabs

test "no run of clicks and typing breaks the page" {
  set_time_limit(120s)
  tab = open_example()
  judge_example(tab)
  tab.run_random_steps(80)
}
