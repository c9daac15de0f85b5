import test_tabs { BrowserTab, css }
import ../player { drawn_on, make_move, open_kitchen }

with test_tabs

// Each move is a shelf, and a place on it from the left.
fn after_moves(address: Str, moves: [(Str, Int)]) -> BrowserTab {
  tab = open_kitchen(address)
  for (shelf, at) in moves { make_move(tab, drawn_on(tab, "{shelf} shelf")[at].target) }
  tab
}

// The page says this without asking the solver, so no claim about hints covers it.
test "with no dish left and nothing to cook, the page says that dinner can't be made" {
  tab = after_moves("/#potluck-80", [("top", 3), ("middle", 0), ("bottom", 4)])
  expect tab.count(css(".dish")) == 0 and tab.is_disabled("Shut the door")
  expect tab.texts(css(".advice")) == ["Dinner can't be made from here. Undo, or restart."]
}

test "with no dish left but something to cook, it doesn't give up" {
  set_time_limit(120s)
  tab = after_moves("/#potluck-24", [
    ("top", 4), ("middle", 0), ("top", 3), ("top", 2), ("top", 3), ("top", 0), ("top", 4),
    ("middle", 0), ("top", 0),
  ])
  expect tab.count(css(".dish")) == 0 and tab.is_enabled("Shut the door")
  expect tab.is_visible("There's nothing to uncook, but you can still shut the door.")
  expect tab.count(css(".advice")) == 0
}
