import test_tabs
import ./test_helpers/player { open_game }

with test_tabs

test "random clicks and keys never break the page" {
  set_time_limit(120s)
  open_game().run_random_steps(120)
}
