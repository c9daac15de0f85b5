// The notice of a dead end, its way back, and the crosses in the log.
import test_tabs { BrowserTab, css, role, wait }
import ./helpers/games { toggle_the_omelet, two_openings_into_a_dead_end }
import ./helpers/player { choose_entry, expect_a_hint, make_move, open_kitchen, take_apart }
import ./helpers/screen { drawn_on, expect_a_dead_end, log_shown, opening, shelf }
import ./helpers/wanderer { Entry }

with test_tabs

test "a dead end is announced unasked, and its button goes to the latest place that isn't one" {
  set_time_limit(120s)
  tab = two_openings_into_a_dead_end()
  for _ in 0..2 {
    expect_a_dead_end(tab, "Go back 2 openings")
    expect log_shown(tab) == "Start pizza salad cake✗ [omelet✗]"
    tab.reload()
  }

  tab.click("Go back 2 openings")
  expect opening(tab) == "3" and shelf(tab, "middle shelf") == "milk cheese tomato mustard pickles"
  expect tab.count(css(".advice")) == 0 and tab.is_focused("Entry 2: salad")
  expect log_shown(tab) == "Start pizza [salad] (cake✗) (omelet✗)"
  expect tab.count("Entry 3: cake, a dead end") == 1

  if each(false, true) { tab.click("Redo") } else { choose_entry(tab, 3) }
  expect_a_dead_end(tab, "Go back 1 opening")
}

test "the notice waits for the cooking to end, and a dead end has the usual preview" {
  tab = open_kitchen("/#night-3")
  take_apart(tab, "bread, top shelf")
  tab.click("Shut the door")
  expect tab.count(role(:alert)) == 0
  wait(10s)
  expect_a_dead_end(tab, "Go back 1 opening")
  expect not tab.has_text(css(".commentary"), "Pick a dish")
  expect tab.is_visible("If these stay together")
  take_apart(tab, "soup, middle shelf")
  expect tab.is_visible("When the door shuts") and tab.count(css(".bracket")) > 0
  expect_a_dead_end(tab, "Go back 1 opening")
}

test "200 openings that get nowhere are no dead end, and a hint offers to go back through them all" {
  set_time_limit(120s)
  tab = open_kitchen("/#night-21")
  toggle_the_omelet(tab, 100)
  for _ in 0..2 {
    expect opening(tab) == "201" and tab.count(css(".advice, .cross")) == 0
    tab.reload()
  }

  expect_a_hint(tab, "pizza", "208 openings in all, for one star", ["Go back 200 openings for par"])
  tab.click("Go back 200 openings for par")
  expect opening(tab) == "1" and tab.count(css(".entry.faded")) == 200
  expect tab.bounding_box("Start").x >= tab.bounding_box(css(".log")).x
}

// Each move is a shelf, and a place on it from the left.
fn after_moves(address: Str, moves: [(Str, Int)]) -> BrowserTab {
  tab = open_kitchen(address)
  for (shelf, at) in moves { make_move(tab, drawn_on(tab, "{shelf} shelf")[at].target) }
  tab
}

test "with no dish left and nothing to cook, the page says that dinner can't be made" {
  tab = after_moves("/#potluck-80", [("top", 3), ("middle", 0), ("bottom", 4)])
  expect tab.count(css(".dish")) == 0 and tab.is_disabled("Shut the door")
  expect tab.texts(css(".advice p")) == ["Dead end. Dinner can't be made from here."]
  expect tab.is_visible("There's nothing to uncook, and nothing will cook.")
}

test "with no dish left but something to cook, the door can still shut, even at a dead end" {
  set_time_limit(120s)
  tab = after_moves("/#potluck-24", [
    ("top", 4), ("middle", 0), ("top", 3), ("top", 2), ("top", 3), ("top", 0), ("top", 4),
    ("middle", 0), ("top", 0),
  ])
  expect tab.count(css(".dish")) == 0 and tab.is_enabled("Shut the door")
  expect tab.is_visible("There's nothing to uncook, but you can still shut the door.")
  expect tab.texts(css(".advice button")) == ["Go back 5 openings"]
}
