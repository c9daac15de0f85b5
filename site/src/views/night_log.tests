import test_tabs { css, wait }
import ../page_tests/helpers/player { choose_entry, make_move, open_kitchen }
import ../page_tests/helpers/screen { opening }

with test_tabs

test "choosing an entry puts back a pick or stops the cooking, and nothing glides or pops up" {
  set_time_limit(120s)
  tab = open_kitchen("/#night-3")
  make_move(tab, "soup, middle shelf")
  settled = tab.bounding_boxes(css(".thing, .figure, .door"))
  tab.click("bread, top shelf")
  if each(false, true) { tab.click("Shut the door") }
  wait(400ms)
  choose_entry(tab, 1)
  for pause in [0s, 5s] {
    wait(pause)
    expect opening(tab) == "2" and tab.count(css(".shut, .piece")) == 0
    expect tab.bounding_boxes(css(".thing, .figure, .door")) == settled
  }
}
