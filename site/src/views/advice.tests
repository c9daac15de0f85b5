import test_tabs { BrowserTab, css, role, wait }
import ../page_tests/helpers/games { toggle_the_omelet }
import ../page_tests/helpers/player {
  choose_entry, expect_a_hint, make_move, open_kitchen, shut_door, take_apart,
}
import ../page_tests/helpers/screen { expect_a_dead_end, log_shown, opening, shelf }

with test_tabs

fn two_openings_into_a_dead_end() -> BrowserTab {
  tab = open_kitchen("/#night-21")
  make_move(tab, "pizza, bottom shelf")
  make_move(tab, "salad, middle shelf")
  take_apart(tab, "cake, top shelf")
  expect tab.count(css(".advice")) == 0 and log_shown(tab) == "Start pizza [salad]"
  shut_door(tab)
  expect_a_dead_end(tab, "Go back 1 opening")
  make_move(tab, "omelet, top shelf")
  tab
}

test "a dead end is announced unasked, and its button goes to the latest place that isn't one" {
  set_time_limit(120s)
  tab = two_openings_into_a_dead_end()
  for _ in 0..2 {
    expect_a_dead_end(tab, "Go back 2 openings")
    expect log_shown(tab) == "Start pizza salad cake✗ [omelet✗]"
    tab.reload()
  }

  tab.click("Go back 2 openings")
  expect opening(tab) == "3" and shelf(tab, "middle shelf") == "milk cheese tomato mustard pickles"
  expect tab.count(css(".advice")) == 0 and tab.is_focused("Entry 2: salad")
  expect log_shown(tab) == "Start pizza [salad] (cake✗) (omelet✗)"
  expect tab.count("Entry 3: cake, a dead end") == 1

  if each(false, true) { tab.click("Redo") } else { choose_entry(tab, 3) }
  expect_a_dead_end(tab, "Go back 1 opening")
}

test "the notice waits for the cooking to end, and a dead end has the usual preview" {
  tab = open_kitchen("/#night-3")
  take_apart(tab, "bread, top shelf")
  tab.click("Shut the door")
  expect tab.count(role(:alert)) == 0
  wait(10s)
  expect_a_dead_end(tab, "Go back 1 opening")
  expect not tab.has_text(css(".commentary"), "Pick a dish")
  expect tab.is_visible("If these stay together")
  take_apart(tab, "soup, middle shelf")
  expect tab.is_visible("When the door shuts") and tab.count(css(".bracket")) > 0
  expect_a_dead_end(tab, "Go back 1 opening")
}

test "a hint says what dinner will take, and if that's over par, offers the way back" {
  set_time_limit(120s)
  tab = two_openings_into_a_dead_end()
  tab.click("Go back 2 openings")
  expect_a_hint(tab, "macaroni", "9 openings in all, for two stars", ["Go back 1 opening for par"])
  tab.click("Go back 1 opening for par")
  expect opening(tab) == "2" and log_shown(tab) == "Start [pizza] (salad) (cake✗) (omelet✗)"
  expect tab.count(css(".advice")) == 0
  expect_a_hint(tab, "macaroni", "8 openings in all, for two stars")
}

test "at a dead end, Hint puts back the pick and just shows the notice" {
  tab = open_kitchen("/#night-3")
  make_move(tab, "bread, top shelf")
  take_apart(tab, "soup, middle shelf")
  tab.click("Hint")
  expect_a_dead_end(tab, "Go back 1 opening")
  expect tab.count(css(".advice")) == 1 and tab.count(css(".hinted, .piece")) == 0
}

test "200 openings that get nowhere are no dead end, and a hint offers to go back through them all" {
  set_time_limit(120s)
  tab = open_kitchen("/#night-21")
  toggle_the_omelet(tab, 100)
  for _ in 0..2 {
    expect opening(tab) == "201" and tab.count(css(".advice, .cross")) == 0
    tab.reload()
  }

  expect_a_hint(tab, "pizza", "208 openings in all, for one star", ["Go back 200 openings for par"])
  tab.click("Go back 200 openings for par")
  expect opening(tab) == "1" and tab.count(css(".entry.faded")) == 200
  expect tab.bounding_box("Start").x >= tab.bounding_box(css(".log")).x
}
