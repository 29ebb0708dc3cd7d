import test_tabs
import ./helpers { open_menu }

with test_tabs

test "random clicks and keys never break the page" {
  set_time_limit(120s)
  tab = open_menu()
  tab.resize(400, 700)
  tab.set_frame_rate(2)
  tab.run_random_steps(60)
}
