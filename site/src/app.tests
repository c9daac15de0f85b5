// This only checks that the page holds together. The tests of its rules are in page_tests/.
import test_tabs
import ./page_tests/helpers/player { open_kitchen }

with test_tabs

test "the page survives being poked at random" {
  set_time_limit(120s)
  open_kitchen(each("/#night-1", "/#night-12", "/#night-21")).run_random_steps(60)
}
