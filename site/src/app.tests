import test_tabs { css, open_tab, wait }
import ./page_tests/helpers/player { make_move, open_kitchen, shut_door, take_apart }
import ./page_tests/helpers/screen { opening, read_aloud, shelf, style_number }

with test_tabs

test "a pancake comes apart, tips two jars down a shelf, and cooks when the door shuts" {
  tab = open_kitchen("/")
  expect shelf(tab, "top shelf") == "pickles cheese pancake mustard pickles"
  expect tab.texts(css(".gauge")) == ["Opening 1", "Par 1"]
  take_apart(tab, "pancake, top shelf")
  expect shelf(tab, "top shelf") == "pickles cheese egg milk flour"
  expect shelf(tab, "middle shelf") == "milk mustard pickles mustard"
  shut_door(tab)
  expect shelf(tab, "top shelf") == "pickles omelet milk flour"
}

test "the door stays shut while things cook, and then opens again" {
  tab = open_kitchen("/")
  take_apart(tab, "pancake, top shelf")
  tab.click("Shut the door")
  wait(600ms)
  expect tab.count(css(".shut")) == 1 and tab.count(css(".simmering")) == 2
  wait(2s)
  expect tab.count(css(".shut")) == 0 and tab.count(css(".simmering")) == 0
}

test "the note asks for tonight's dinner, and ticks each dish while it's on a shelf" {
  tab = open_kitchen("/#night-7")
  expect tab.is_visible("Sunday, week 1") and tab.is_visible("Two courses")
  expect tab.texts(css(".course")) == ["pasta", "pancake"]
  make_move(tab, "spaghetti, top shelf")
  expect tab.texts(css(".course.ready")) == ["pasta"]
  expect tab.texts(css(".gauge")) == ["Opening 2", "Par 3"]
  take_apart(tab, "pasta, top shelf")
  expect tab.count(css(".course.ready")) == 0
}

test "a second press, or a click through the shut door, makes no second move" {
  tab = open_kitchen("/#night-6")
  take_apart(tab, "bread, top shelf")
  tab.press("enter")
  tab.press("enter")
  tab.click("pasta, middle shelf")
  wait(10s)
  expect opening(tab) == "2"
  expect shelf(tab, "top shelf") == "flour mustard flour flour pickles"
  expect shelf(tab, "middle shelf") == "egg egg pasta shake"
}

test "going to another night in the middle of a move leaves nothing of it behind" {
  tab = open_kitchen("/#night-1")
  take_apart(tab, "pancake, top shelf")
  tab.click("Shut the door")
  tab.visit("/#night-2")
  wait(each(0s, 5s))
  expect shelf(tab, "top shelf") == "mustard salad pickles cheese berry"
  expect tab.is_disabled("Undo")
}

test "the cookbook has the recipes that tonight's fridge could make, in words and pictures" {
  tab = open_kitchen("/#night-2")
  expect tab.texts(css(".recipe"))
    == ["salad is cheese + tomato", "soup is tomato + milk", "shake is milk + berry"]
  expect tab.texts(css(".wanted b")) == ["shake"]
  expect tab.attribute(css(".wanted .part:last-child .picture"), "data-food") == "berry"
  tab.hover("milk, middle shelf")
  expect tab.texts(css(".marked b")) == ["soup", "shake"]
}

test "the stocktake is the same before, during and after a move" {
  tab = open_kitchen("/")
  counts: List<Text> = ["1 egg", "3 milk", "2 flour", "1 cheese", "3 pickles", "2 mustard"]
  always(() => tab.texts(css(".stock li")) == counts, () => make_move(tab, "pancake, top shelf"))
}

test "before the door shuts, the page says what will cook, and rings it" {
  tab = open_kitchen("/#night-3")
  take_apart(tab, "soup, middle shelf")
  expect tab.texts(css(".step")) == ["Nothing will cook."] and tab.count(css(".bracket")) == 0
  shut_door(tab)
  expect tab.is_visible("If these stay together")
  expect tab.texts(css(".step")) == ["tomato + milk → soup"]
  take_apart(tab, "pasta, top shelf")
  expect tab.texts(css(".step")) == ["milk + flour + egg → pancake"]
  expect tab.texts(css(".reason"))
    == ["It beats soup by being longer.", "It beats pasta by being longer."]
  expect tab.attribute(css(".bracket .picture"), "data-food") == "pancake"
  ring = tab.attribute(css(".bracket"), "style")
  expect ["--x", "--y", "--width"].map(name => style_number(ring, name)) == [330, 386, 288]
}

test "the page says when a recipe wins by being leftmost" {
  tab = open_kitchen("/#night-4")
  make_move(tab, "soup, middle shelf")
  take_apart(tab, "omelet, middle shelf")
  expect tab.texts(css(".reason")) == ["It beats soup by being further left."]
  expect tab.is_visible("Lost to the drawer: cheese.") and shelf(tab, "drawer") == "cheese"
}

test "the keys shut the door, undo, hint and restart" {
  tab = open_kitchen("/#night-3")
  tab.press_in("soup, middle shelf", "enter")
  expect tab.is_focused("Shut the door")
  tab.press("s")
  wait(5s)
  tab.press_in("pasta, top shelf", "space")
  tab.press("z")
  expect shelf(tab, "middle shelf") == "pickles pickles tomato milk flour"
  tab.press("h")
  expect tab.is_visible(
    "Try the pasta under the arrow. Dinner takes 2 openings in all, for two stars."
  )
  tab.press("r")
  expect shelf(tab, "middle shelf") == "pickles pickles soup flour"
}

test "reading the rules leaves the game as it was" {
  tab = open_kitchen("/")
  take_apart(tab, "pancake, top shelf")
  tab.click("Rules")
  expect tab.is_visible("How to play")
  expect tab.texts(css(".help h3"))[4..7] == ["The log", "Dead ends", "Hints"]
  expect tab.has_text(css(".help .shortcuts"), "Redo")
  tab.press("r")
  tab.click("Close")
  expect shelf(tab, "top shelf") == "pickles cheese egg milk flour"
}

test "the sound stays off once it's been turned off" {
  tab = open_tab("/")
  expect tab.attribute("Sound", "aria-pressed") == "true"
  tab.click("Sound")
  tab.reload()
  expect tab.attribute("Sound", "aria-pressed") == "false"
}

test "dinner can be made on a phone, with the sound on" {
  set_time_limit(120s)
  tab = open_tab("/")
  tab.resize(360, 740)
  make_move(tab, "pancake, top shelf")
  tab.click("On to tomorrow")
  tab.visit("/#night-21")
  expect not tab.overflows_horizontally(css("html"))
  button = tab.bounding_box("Shut the door")
  expect button.x + button.width <= 360.0 and button.y + button.height <= 740.0
}

test "the page survives being poked at random" {
  set_time_limit(120s)
  open_kitchen(each("/#night-1", "/#night-12", "/#night-21")).run_random_steps(60)
}

test "a dish wears a tag of its pieces, unless it has only just come out of another" {
  tab = open_kitchen("/#night-7")
  tag = "[aria-label='spaghetti, top shelf'] .tag"
  expect tab.attribute(css("{tag} > :first-child .picture"), "data-food") == "pasta"
  expect tab.attribute(css("{tag} > :last-child .picture"), "data-food") == "tomato"
  expect tab.count(css(".tag")) == 3
  take_apart(tab, "spaghetti, top shelf")
  take_apart(tab, "pasta, top shelf")
  expect shelf(tab, "top shelf") == "mustard flour milk pasta tomato"
    and tab.count(css(".tag")) == 2
  expect tab.is_visible("The pasta can't be uncooked during the same opening.")
}

test "a dish loses its tick when it falls into the drawer" {
  tab = open_kitchen("/#night-20")
  make_move(tab, "spaghetti, middle shelf")
  make_move(tab, "pasta, bottom shelf")
  make_move(tab, "cake, middle shelf")
  expect tab.texts(css(".course.ready")) == ["omelet"]
  take_apart(tab, "pizza, bottom shelf")
  expect tab.count("omelet, drawer") == 1 and tab.count(css(".course.ready")) == 0
}

test "a dish that the pick has tipped into the drawer can't be picked until it's put back" {
  tab = open_kitchen("/#night-20")
  take_apart(tab, "cake, middle shelf")
  expect shelf(tab, "drawer") == "pancake soup"
  expect tab.count(css(".lost .tag, .lost.dish, .lost[data-tip], .lost[tabindex='0']")) == 0
  take_apart(tab, "soup, drawer")
  expect shelf(tab, "middle shelf") == "flour berry egg milk pickles"
  expect shelf(tab, "drawer") == "pancake soup"

  take_apart(tab, "pizza, bottom shelf")
  expect shelf(tab, "middle shelf") == "flour cheese mustard cake pickles"
  tab.click("Undo")
  take_apart(tab, "soup, bottom shelf")
  expect shelf(tab, "bottom shelf") == "cheese berry tomato milk pancake"
}

// These are a small phone, a larger one on its side, and a window with no room for the buttons.
test "picking a dish leaves the page where it is, so that the player sees it come apart" {
  set_time_limit(120s)
  tab = open_kitchen("/")
  (width, height) = each((375, 553), (844, 390), (375, 400))
  tab.resize(width, height)
  tab.hover("pancake, top shelf")
  parts = tab.bounding_boxes(css(".masthead, .fridge"))
  take_apart(tab, "pancake, top shelf")
  expect tab.bounding_boxes(css(".masthead, .fridge")) == parts
  expect tab.is_focused("Shut the door")
}

test "a berry that's about to be a shake doesn't offer to be uncooked through the shut door" {
  tab = open_kitchen("/#night-6")
  take_apart(tab, "bread, top shelf")
  tab.click("Shut the door")
  wait(600ms)
  expect tab.count(css(".simmering")) == 2
  expect tab.attribute("berry, middle shelf", "data-tip") is none
}

test "Tab reaches everything that has a tooltip" {
  set_time_limit(120s)
  tab = open_kitchen(each("/#night-2", "/#night-21", "/#potluck-1"))
  tab.focus("Meal plan")
  var reached = 0
  for _ in 0..tab.count(css("button, [tabindex]")) {
    reached += tab.count(css("[data-tip]:focus"))
    tab.press("tab")
    if tab.is_focused("Meal plan") { break }
  }

  expect reached == tab.count(css("[data-tip]"))
}

test "the middle shelf is read and tabbed through from the left, like the others" {
  tab = open_kitchen("/#night-4")
  expect read_aloud(tab, "middle shelf") == "cheese shake omelet soup egg"
  tab.focus("shake, middle shelf")
  for next in ["omelet", "soup"] {
    tab.press("tab")
    expect tab.is_focused("{next}, middle shelf")
  }

  take_apart(tab, "omelet, middle shelf")
  expect read_aloud(tab, "middle shelf") == "shake egg cheese soup egg"
  expect read_aloud(tab, "bottom shelf") == "cheese pickles pickles berry cheese"
}
