import test_tabs
import ./testing/machines { loom, open_machine, whisk }

with test_tabs

test "no run of clicks, keys and reloads breaks the page" {
  set_time_limit(120s)
  tab = open_machine(each(whisk, loom))
  tab.set_frame_rate(4)
  tab.run_random_steps(80)
}
