// When a thing makes an entrance or glides. test/gliding.mjs watches the real animations.
import test_tabs { css, wait }
import ./helpers/player { choose_entry, leave_and_return, make_move, open_kitchen }
import ./helpers/screen { opening }

with test_tabs

test "nothing makes an entrance on a return, but the next move's pieces do" {
  entering = css(".entering")
  tab = open_kitchen("/#night-3")
  expect tab.count(entering) == 1 + 12
  make_move(tab, "soup, middle shelf")
  leave_and_return(tab)
  expect tab.count(css(".bracket")) == 1 and tab.count(css(".shut")) == 0
  expect tab.count(entering) == 0
  tab.click("pasta, top shelf")
  expect tab.count(css(".figure.entering")) == 2 and tab.count(css(".door:not(.entering)")) == 1

  // A food's entrance lasts as long as its animation, and can't be made again.
  wait(380ms)
  expect tab.count(css(".figure.entering")) == 2
  wait(100ms)
  expect tab.count(css(".figure.entering")) == 0
}

test "choosing an entry puts back a pick or stops the cooking, and nothing glides or pops up" {
  set_time_limit(120s)
  tab = open_kitchen("/#night-3")
  make_move(tab, "soup, middle shelf")
  settled = tab.bounding_boxes(css(".thing, .figure, .door"))
  tab.click("bread, top shelf")
  if each(false, true) { tab.click("Shut the door") }
  wait(400ms)
  choose_entry(tab, 1)
  for pause in [0s, 5s] {
    wait(pause)
    expect opening(tab) == "2" and tab.count(css(".shut, .piece")) == 0
    expect tab.bounding_boxes(css(".thing, .figure, .door")) == settled
  }
}
