import test_tabs { BrowserTab, css }
import ../page_tests/helpers/player { make_move, open_kitchen }
import ../page_tests/helpers/screen { drawn_on }

with test_tabs

// Each move is a shelf, and a place on it from the left.
fn after_moves(address: Str, moves: [(Str, Int)]) -> BrowserTab {
  tab = open_kitchen(address)
  for (shelf, at) in moves { make_move(tab, drawn_on(tab, "{shelf} shelf")[at].target) }
  tab
}

test "with no dish left and nothing to cook, the page says that dinner can't be made" {
  tab = after_moves("/#potluck-80", [("top", 3), ("middle", 0), ("bottom", 4)])
  expect tab.count(css(".dish")) == 0 and tab.is_disabled("Shut the door")
  expect tab.texts(css(".advice p")) == ["Dead end. Dinner can't be made from here."]
  expect tab.is_visible("There's nothing to uncook, and nothing will cook.")
}

test "with no dish left but something to cook, the door can still shut, even at a dead end" {
  set_time_limit(120s)
  tab = after_moves("/#potluck-24", [
    ("top", 4), ("middle", 0), ("top", 3), ("top", 2), ("top", 3), ("top", 0), ("top", 4),
    ("middle", 0), ("top", 0),
  ])
  expect tab.count(css(".dish")) == 0 and tab.is_enabled("Shut the door")
  expect tab.is_visible("There's nothing to uncook, but you can still shut the door.")
  expect tab.texts(css(".advice button")) == ["Go back 5 openings"]
}
