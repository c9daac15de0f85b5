import test_tabs { css, open_tab, wait }
import ./page_tests/helpers/player { make_move, open_kitchen, take_apart }
import ./page_tests/helpers/screen { read_aloud, shelf }

with test_tabs

test "the keys shut the door, undo, hint and restart" {
  tab = open_kitchen("/#night-3")
  tab.press_in("soup, middle shelf", "enter")
  expect tab.is_focused("Shut the door")
  tab.press("s")
  wait(5s)
  tab.press_in("pasta, top shelf", "space")
  tab.press("z")
  expect shelf(tab, "middle shelf") == "pickles pickles tomato milk flour"
  tab.press("h")
  expect tab.is_visible(
    "Try the pasta under the arrow. Dinner takes 2 openings in all, for two stars."
  )
  tab.press("r")
  expect shelf(tab, "middle shelf") == "pickles pickles soup flour"
}

test "reading the rules leaves the game as it was" {
  tab = open_kitchen("/")
  take_apart(tab, "pancake, top shelf")
  tab.click("Rules")
  expect tab.is_visible("How to play")
  expect tab.texts(css(".help h3"))[4..7] == ["The log", "Dead ends", "Hints"]
  expect tab.has_text(css(".help .shortcuts"), "Redo")
  tab.press("r")
  tab.click("Close")
  expect shelf(tab, "top shelf") == "pickles cheese egg milk flour"
}

test "the sound stays off once it's been turned off" {
  tab = open_tab("/")
  expect tab.attribute("Sound", "aria-pressed") == "true"
  tab.click("Sound")
  tab.reload()
  expect tab.attribute("Sound", "aria-pressed") == "false"
}

test "dinner can be made on a phone, with the sound on" {
  set_time_limit(120s)
  tab = open_tab("/")
  tab.resize(360, 740)
  make_move(tab, "pancake, top shelf")
  tab.click("On to tomorrow")
  tab.visit("/#night-21")
  expect not tab.overflows_horizontally(css("html"))
  button = tab.bounding_box("Shut the door")
  expect button.x + button.width <= 360.0 and button.y + button.height <= 740.0
}

test "the page survives being poked at random" {
  set_time_limit(120s)
  open_kitchen(each("/#night-1", "/#night-12", "/#night-21")).run_random_steps(60)
}

// These are a small phone, a larger one on its side, and a window with no room for the buttons.
test "picking a dish leaves the page where it is, so that the player sees it come apart" {
  set_time_limit(120s)
  tab = open_kitchen("/")
  (width, height) = each((375, 553), (844, 390), (375, 400))
  tab.resize(width, height)
  tab.hover("pancake, top shelf")
  parts = tab.bounding_boxes(css(".masthead, .fridge"))
  take_apart(tab, "pancake, top shelf")
  expect tab.bounding_boxes(css(".masthead, .fridge")) == parts
  expect tab.is_focused("Shut the door")
}

test "Tab reaches everything that has a tooltip" {
  set_time_limit(120s)
  tab = open_kitchen(each("/#night-2", "/#night-21", "/#potluck-1"))
  tab.focus("Meal plan")
  var reached = 0
  for _ in 0..tab.count(css("button, [tabindex]")) {
    reached += tab.count(css("[data-tip]:focus"))
    tab.press("tab")
    if tab.is_focused("Meal plan") { break }
  }

  expect reached == tab.count(css("[data-tip]"))
}

test "the middle shelf is read and tabbed through from the left, like the others" {
  tab = open_kitchen("/#night-4")
  expect read_aloud(tab, "middle shelf") == "cheese shake omelet soup egg"
  tab.focus("shake, middle shelf")
  for next in ["omelet", "soup"] {
    tab.press("tab")
    expect tab.is_focused("{next}, middle shelf")
  }

  take_apart(tab, "omelet, middle shelf")
  expect read_aloud(tab, "middle shelf") == "shake egg cheese soup egg"
  expect read_aloud(tab, "bottom shelf") == "cheese pickles pickles berry cheese"
}
