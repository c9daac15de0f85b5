// The buttons, the keys, and the order that Tab and a screen reader follow.
import random
import test_tabs { css, wait }
import ./helpers/player { open_kitchen, take_apart }
import ./helpers/screen { dishes_offered, read_aloud, shelf }

with test_tabs

test "the keys shut the door, undo, hint and restart" {
  tab = open_kitchen("/#night-3")
  tab.press_in("soup, middle shelf", "enter")
  expect tab.is_focused("Shut the door")
  tab.press("s")
  wait(5s)
  tab.press_in("pasta, top shelf", "space")
  tab.press("z")
  expect shelf(tab, "middle shelf") == "pickles pickles tomato milk flour"
  tab.press("h")
  expect tab.is_visible(
    "Try the pasta under the arrow. Dinner takes 2 openings in all, for two stars."
  )
  tab.press("r")
  expect shelf(tab, "middle shelf") == "pickles pickles soup flour"
}

const buttons: List<(Text, Text)> = [
  ("Undo", "z"), ("Redo", "y"), ("Restart", "r"), ("Hint", "h"), ("Shut the door", "s"),
]

test "whenever a button is dimmed, neither it nor its key changes anything" {
  set_time_limit(120s)
  number = each(3..=8)
  tab = open_kitchen("/#night-{number}")
  var rng = random.new(number)
  for _ in 0..20 {
    match rng.below(4) {
      0 => if rng.choice(dishes_offered(tab)) is some(dish) { tab.click(dish) }
      1 => wait(Duration.from_ms(rng.below(2000)))
      else => tab.press(buttons[rng.below(buttons.size)].1)
    }

    if tab.count("Next dinner") > 0 { return }
    for (button, key) in buttons {
      if not tab.is_disabled(button) { continue }
      tab.press_in(button, "escape")  // Any key would close a tooltip, so this one goes first.
      before = tab.screen()
      tab.press("enter")
      tab.press(key)
      expect tab.screen() == before
    }
  }
}

test "reading the rules leaves the game as it was" {
  tab = open_kitchen("/")
  take_apart(tab, "pancake, top shelf")
  tab.click("Rules")
  expect tab.is_visible("How to play")
  expect tab.texts(css(".help h3"))[4..7] == ["The log", "Dead ends", "Hints"]
  expect tab.has_text(css(".help .shortcuts"), "Redo")
  tab.press("r")
  tab.click("Close")
  expect shelf(tab, "top shelf") == "pickles cheese egg milk flour"
}

test "Tab reaches everything that has a tooltip" {
  set_time_limit(120s)
  tab = open_kitchen(each("/#night-2", "/#night-21", "/#potluck-1"))
  tab.focus("Meal plan")
  var reached = 0
  for _ in 0..tab.count(css("button, [tabindex]")) {
    reached += tab.count(css("[data-tip]:focus"))
    tab.press("tab")
    if tab.is_focused("Meal plan") { break }
  }

  expect reached == tab.count(css("[data-tip]"))
}

test "the middle shelf is read and tabbed through from the left, like the others" {
  tab = open_kitchen("/#night-4")
  expect read_aloud(tab, "middle shelf") == "cheese shake omelet soup egg"
  tab.focus("shake, middle shelf")
  for next in ["omelet", "soup"] {
    tab.press("tab")
    expect tab.is_focused("{next}, middle shelf")
  }

  take_apart(tab, "omelet, middle shelf")
  expect read_aloud(tab, "middle shelf") == "shake egg cheese soup egg"
  expect read_aloud(tab, "bottom shelf") == "cheese pickles pickles berry cheese"
}
