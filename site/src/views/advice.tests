import test_tabs { BrowserTab, css, role, wait }
import ../player {
  choose_entry, log_shown, make_move, open_kitchen, opening, shelf, shut_door, take_apart,
}

with test_tabs

fn expect_a_dead_end(tab: BrowserTab, offer: Str) {
  expect tab.texts(css("[role=alert] p")) == ["Dead end. Dinner can't be made from here."]
  expect tab.texts(css(".advice button")) == [offer]
}

fn two_openings_into_a_dead_end() -> BrowserTab {
  tab = open_kitchen("/#night-21")
  make_move(tab, "pizza, bottom shelf")
  make_move(tab, "salad, middle shelf")
  take_apart(tab, "cake, top shelf")
  expect tab.count(css(".advice")) == 0 and log_shown(tab) == "Start pizza [salad]"
  shut_door(tab)
  expect_a_dead_end(tab, "Go back 1 opening")
  make_move(tab, "omelet, top shelf")
  tab
}

test "a dead end is announced unasked, and its button goes to the latest place that isn't one" {
  set_time_limit(120s)
  tab = two_openings_into_a_dead_end()
  for _ in 0..2 {
    expect_a_dead_end(tab, "Go back 2 openings")
    expect log_shown(tab) == "Start pizza salad cake✗ [omelet✗]"
    tab.reload()
  }

  tab.click("Go back 2 openings")
  expect opening(tab) == "3" and shelf(tab, "middle shelf") == "milk cheese tomato mustard pickles"
  expect tab.count(css(".advice")) == 0 and tab.is_focused("Entry 2: salad")
  expect log_shown(tab) == "Start pizza [salad] (cake✗) (omelet✗)"
  expect tab.count("Entry 3: cake, a dead end") == 1

  if each(false, true) { tab.click("Redo") } else { choose_entry(tab, 3) }
  expect_a_dead_end(tab, "Go back 1 opening")
}

test "the notice waits for the cooking to end, and a dead end has the usual preview" {
  tab = open_kitchen("/#night-3")
  take_apart(tab, "bread, top shelf")
  tab.click("Shut the door")
  expect tab.count(role(:alert)) == 0
  wait(10s)
  expect_a_dead_end(tab, "Go back 1 opening")
  expect not tab.has_text(css(".commentary"), "Pick a dish")
  expect tab.is_visible("If these stay together")
  take_apart(tab, "soup, middle shelf")
  expect tab.is_visible("When the door shuts") and tab.count(css(".bracket")) > 0
  expect_a_dead_end(tab, "Go back 1 opening")
}
