// What's in view in a short window. These tests need layout, so they run in Chromium.
import test_tabs { BrowserTab, css, wait }
import ./player { make_move, open_kitchen }

with test_tabs

fn is_in_view(tab: BrowserTab, target: Str, width: Int, height: Int) -> Bool {
  tab.bounding_boxes(target)
    .all(box => 0.0 <= box.x <= F64(width) - box.width and 0.0 <= box.y <= F64(height) - box.height)
}

test "a small phone, or one on its side, shows the dinner, the shelves and the buttons together" {
  set_time_limit(120s)
  (width, height) = each((844, 390), (375, 553))
  tab = open_kitchen(each("/#night-1", "/#night-21"))
  tab.resize(width, height)
  expect is_in_view(tab, css(".course, .thing, .controls button"), width, height)
}

test "the next dinner opens at the top of the page" {
  set_time_limit(120s)
  tab = open_kitchen("/#night-1")
  tab.resize(375, 400)
  top = tab.bounding_box(css(".masthead"))
  make_move(tab, "pancake, top shelf")
  button = each("Next dinner", "On to tomorrow")
  if button == "Next dinner" {
    tab.press("escape")
    tab.scroll_by(css(".controls"), 0.0, 5000.0)
    wait(1s)
  }

  expect tab.bounding_box(css(".masthead")).y < 0.0
  tab.click(button)
  expect tab.is_visible("Tuesday, week 1") and tab.bounding_box(css(".masthead")) == top
}
