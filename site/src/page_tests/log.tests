// The log, and the ways to move through it: its entries, Undo, Redo and Restart.
import test_tabs { BrowserTab, css, wait }
import ./helpers/games {
  at_par, expect_the_feast_at, make_the_pancake, toggle_the_omelet, two_moves_into_the_feast,
  with_a_hint,
}
import ./helpers/player {
  choose_entry, expect_in_the_meal_plan, make_move, open_kitchen, shut_door, take_apart,
}
import ./helpers/screen { expect_served, log_shown, opening, says_hint_used, shelf, stars_awarded }
import ./helpers/wanderer { Entry }

with test_tabs

fn the_four_moves() -> BrowserTab {
  tab = open_kitchen("/#night-21")
  for dish in ["pizza", "macaroni", "macaroni", "pasta"] { make_move(tab, "{dish}, bottom shelf") }
  tab
}

test "an entry puts the game just after its opening, and the later ones stay" {
  set_time_limit(120s)
  tab = the_four_moves()
  expect tab.texts(css(".entry")) == ["Start", "1", "2", "3", "4"]
  choose_entry(tab, 1)
  expect opening(tab) == "2" and shelf(tab, "bottom shelf") == "spaghetti flour cheese macaroni"
  expect shelf(tab, "drawer") == "berry"
  expect log_shown(tab) == "Start [pizza] (macaroni) (macaroni) (pasta)"
  tab.press("y")
  for _ in 0..2 {
    expect opening(tab) == "3" and shelf(tab, "bottom shelf") == "spaghetti flour macaroni"
    expect log_shown(tab) == "Start pizza [macaroni] (macaroni) (pasta)"
    tab.reload()
  }

  choose_entry(tab, 4)
  expect opening(tab) == "5" and shelf(tab, "bottom shelf") == "spaghetti flour pancake"
  expect shelf(tab, "drawer") == "berry cheese cheese" and tab.is_disabled("Redo")
}

test "the next faded entry's move keeps the rest, and another replaces them" {
  set_time_limit(120s)
  tab = the_four_moves()
  choose_entry(tab, 1)
  take_apart(tab, "salad, middle shelf")
  tab.click(each("Undo", "Hint"))
  expect log_shown(tab) == "Start [pizza] (macaroni) (macaroni) (pasta)"
  make_move(tab, "macaroni, bottom shelf")
  expect opening(tab) == "3" and log_shown(tab) == "Start pizza [macaroni] (macaroni) (pasta)"
  make_move(tab, "salad, middle shelf")
  expect log_shown(tab) == "Start pizza macaroni [salad]" and tab.is_disabled("Redo")
}

test "a dinner that's been gone back from keeps its stars, and is served again from its entry" {
  set_time_limit(120s)
  tab = open_kitchen("/#night-3")
  make_the_pancake(tab)
  expect stars_awarded(tab) == 3
  tab.press("escape")
  tab.click("Start")
  tab.reload()
  wait(5s)
  expect opening(tab) == "1" and log_shown(tab) == "[Start] (soup) (pasta)"
  expect not tab.is_visible("Dinner is served!")
  expect_in_the_meal_plan(tab, 3, "3 of 63 stars")
  choose_entry(tab, 2)
  wait(1s)
  expect tab.is_visible("Dinner is served!")
  expect_served(tab, 3, at_par)
  tab.reload()
  expect log_shown(tab) == "[Start]"
}

test "the keyboard reaches the player's place, and chooses other entries from there" {
  set_time_limit(120s)
  tab = the_four_moves()
  expect tab.count(css(".entry[tabindex='0']")) == 1
  tab.press_in("Shut the door", "tab")
  expect tab.is_focused("Entry 4: pasta")
  for (key, number) in [("left", 4), ("home", 1), ("left", 1), ("right", 2), ("end", 5)] {
    tab.press(key)
    expect opening(tab) == "{number}" and tab.is_focused(css(".entry[aria-current]"))
  }

  tab.press_in("Entry 2: macaroni", each("enter", "space"))
  expect opening(tab) == "3"
}

test "Undo puts a dish back, before the door has shut or after" {
  tab = open_kitchen("/")
  take_apart(tab, "pancake, top shelf")
  if each(false, true) {
    shut_door(tab)
    tab.press("escape")  // That move made dinner, so its dialog is in the way.
  }

  tab.click(each("Undo", "Restart"))
  expect shelf(tab, "top shelf") == "pickles cheese pancake mustard pickles"
  expect shelf(tab, "middle shelf") == "milk mustard"
  expect tab.is_disabled("Undo") and tab.is_disabled("Shut the door")
}

test "Undo goes back one opening at a time" {
  tab = open_kitchen("/#night-7")
  make_move(tab, "spaghetti, top shelf")
  make_move(tab, "pasta, top shelf")
  tab.click("Undo")
  expect shelf(tab, "top shelf") == "mustard flour milk pasta tomato"
  expect opening(tab) == "2"
}

test "Undo in the middle of an animation stops it for good" {
  tab = open_kitchen("/")
  tab.click("pancake, top shelf")
  if each(false, true) { tab.click("Shut the door") }
  wait(100ms)
  tab.click("Undo")
  wait(each(0s, 500ms, 5s))
  expect shelf(tab, "top shelf") == "pickles cheese pancake mustard pickles"
  expect tab.count(css(".shut")) == 0
}

test "Redo goes forward through what was undone, even after a reload, and puts back a pick" {
  tab = two_moves_into_the_feast()
  for _ in 0..2 { tab.click("Undo") }
  tab.reload()
  expect tab.is_disabled("Undo") and tab.is_enabled("Restart")
  take_apart(tab, "cake, top shelf")
  tab.click("Redo")
  expect_the_feast_at(tab, 2)
  tab.press("y")
  tab.reload()
  expect_the_feast_at(tab, 3)
  expect tab.is_disabled("Redo")
}

test "Restart clears the log, and Undo brings it back with the place" {
  set_time_limit(120s)
  tab = the_four_moves()
  choose_entry(tab, 2)
  tab.press("r")
  expect log_shown(tab) == "[Start]" and tab.is_disabled("Redo")
  tab.press("z")
  expect opening(tab) == "3" and log_shown(tab) == "Start pizza [macaroni] (macaroni) (pasta)"
}

test "Undo brings back the openings that Restart cleared, until the evening is left" {
  tab = two_moves_into_the_feast()
  tab.press("r")
  expect_the_feast_at(tab, 1)
  expect tab.is_enabled("Undo")
  if each(false, true) {
    tab.reload()
    expect_the_feast_at(tab, 1)
    return
  }

  tab.press("z")
  expect_the_feast_at(tab, 3)
  tab.press("z")
  expect_the_feast_at(tab, 2)
}

test "Undo brings back only the log that the latest Restart cleared, without an earlier one's hint" {
  tab = open_kitchen("/#night-3")
  make_move(tab, "soup, middle shelf")
  for button in ["Hint", "Restart"] { tab.click(button) }
  make_move(tab, "pasta, top shelf")
  tab.click("Restart")
  for _ in 0..4 { tab.press("z") }
  for _ in 0..2 {
    expect log_shown(tab) == "[Start] (pasta)" and not says_hint_used(tab)
    expect tab.is_disabled("Undo") and tab.is_enabled("Redo")
    tab.reload()
  }
}

test "a pick doesn't end the chance to undo a Restart" {
  tab = open_kitchen("/#night-3")
  make_move(tab, "soup, middle shelf")
  for button in ["Hint", "Restart"] { tab.click(button) }
  expect not says_hint_used(tab)
  take_apart(tab, "bread, top shelf")
  for _ in 0..2 { tab.press("z") }
  expect log_shown(tab) == "Start [soup]" and says_hint_used(tab)
  make_move(tab, "pasta, top shelf")
  expect_served(tab, 2, with_a_hint)
}

test "once the door has shut on a new try, Undo stops at Start and leaves its moves for Redo" {
  set_time_limit(120s)
  tab = open_kitchen("/#night-21")
  make_move(tab, "pizza, bottom shelf")
  for button in ["Hint", "Restart"] { tab.click(button) }
  for dish in ["pizza", "macaroni", "macaroni"] { make_move(tab, "{dish}, bottom shelf") }
  for _ in 0..6 { tab.press("z") }
  expect log_shown(tab) == "[Start] (pizza) (macaroni) (macaroni)" and tab.is_disabled("Undo")
  expect not says_hint_used(tab)
  for _ in 0..3 { tab.press("y") }
  expect log_shown(tab) == "Start pizza macaroni [macaroni]"
}

fn shows_the_place(tab: BrowserTab) -> Bool {
  (log, place) = (tab.bounding_box(css(".log")), tab.bounding_box(css(".entry[aria-current]")))
  log.x <= place.x and place.x + place.width <= log.x + log.width
}

test "a long log scrolls inside itself to the player's place, and the page stays put" {
  set_time_limit(120s)
  tab = open_kitchen("/#night-21")
  toggle_the_omelet(tab, 100)
  expect opening(tab) == "201" and tab.count("Entry 200: just the door") == 1
  expect shows_the_place(tab)
  tab.resize(375, 553)
  wait(1s)
  expect shows_the_place(tab)
  for _ in 0..8 { tab.press("z") }
  expect shows_the_place(tab) and not tab.overflows_horizontally(css("html"))
  expect tab.bounding_box(css(".masthead")).y >= 0.0
  tab.press_in(css(".entry[aria-current]"), "home")
  expect shows_the_place(tab)
}
