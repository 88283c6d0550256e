// Nothing that's pressed breaks the page. The tests of its rules are in page_tests/.
import test_tabs
import ./page_tests/helpers { open_game, open_practice, pour }

with test_tabs

test "random clicks and keys don't break the page" {
  set_time_limit(2m)
  open_game().run_random_steps(40)
}

test "random clicks and keys don't break practice" {
  set_time_limit(2m)
  tab = open_practice()
  pour(tab, 1500ms)
  tab.run_random_steps(30)
}
