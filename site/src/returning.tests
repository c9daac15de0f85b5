// Leaves half-played evenings, and comes back to them.
import test_tabs { css }
import ./page_tests/helpers/player { leave_and_return, make_move, open_kitchen, take_apart }

with test_tabs

test "nothing makes an entrance on a return, but the next move's pieces do" {
  entering = css(":is(.door, .figure, .bracket):not(.still)")
  tab = open_kitchen("/#night-3")
  expect tab.count(entering) == 1 + 12
  make_move(tab, "soup, middle shelf")
  leave_and_return(tab)
  expect tab.count(css(".bracket")) == 1 and tab.count(css(".shut")) == 0
  expect tab.count(entering) == 0
  take_apart(tab, "pasta, top shelf")
  expect tab.count(css(".figure:not(.still)")) == 2 and tab.count(css(".door.still")) == 1
}
