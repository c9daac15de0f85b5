import random
import test_tabs { css, wait }
import ../page_tests/helpers/player {
  expect_a_hint, follow_hints, make_move, open_kitchen, take_apart,
}
import ../page_tests/helpers/screen { dishes_offered, expect_served, opening, shelf }
import ../rules/nights { all_nights }

with test_tabs

test "following the hints serves every night's dinner at par, for the two stars that they promise" {
  set_time_limit(5m)
  number = each(1..=all_nights.size)
  tab = open_kitchen("/#night-{number}")
  par = all_nights[number - 1].par
  openings = par.with_noun("opening", "openings")
  follow_hints(tab, par, "{openings} in all, for two stars")
  expect_served(tab, 2, "{openings}, with a hint. Cook it again without one for three stars.")
}

test "a hint puts back a wrong choice, points at the right one, and goes once that's taken" {
  tab = open_kitchen("/#night-3")
  take_apart(tab, "bread, top shelf")
  expect_a_hint(tab, "soup", "2 openings in all, for two stars")
  expect shelf(tab, "top shelf") == "mustard egg tomato bread pasta"
  expect tab.attribute(css(".hinted"), "aria-label") == "soup, middle shelf"
  make_move(tab, "soup, middle shelf")
  expect tab.count(css(".hinted, .advice")) == 0
}

test "a hint says when dinner can no longer be made" {
  tab = open_kitchen("/#night-3")
  make_move(tab, "soup, middle shelf")
  make_move(tab, "bread, top shelf")
  tab.click("Hint")
  expect tab.is_visible("Dead end. Dinner can't be made from here.")
}

test "Undo goes back one opening at a time" {
  tab = open_kitchen("/#night-7")
  make_move(tab, "spaghetti, top shelf")
  make_move(tab, "pasta, top shelf")
  tab.click("Undo")
  expect shelf(tab, "top shelf") == "mustard flour milk pasta tomato"
  expect opening(tab) == "2"
}

test "a hint stays when there's nothing to undo or redo" {
  tab = open_kitchen("/#night-3")
  tab.click("Hint")
  tab.press(each("z", "y"))
  expect tab.count(css(".hinted")) == 1
}

const buttons: List<(Text, Text)> = [
  ("Undo", "z"), ("Redo", "y"), ("Restart", "r"), ("Hint", "h"), ("Shut the door", "s"),
]

test "whenever a button is dimmed, neither it nor its key changes anything" {
  set_time_limit(120s)
  number = each(3..=8)
  tab = open_kitchen("/#night-{number}")
  var rng = random.new(number)
  for _ in 0..20 {
    match rng.below(4) {
      0 => if rng.choice(dishes_offered(tab)) is some(dish) { tab.click(dish) }
      1 => wait(Duration.from_ms(rng.below(2000)))
      else => tab.press(buttons[rng.below(buttons.size)].1)
    }

    if tab.count("Next dinner") > 0 { return }
    for (button, key) in buttons {
      if not tab.is_disabled(button) { continue }
      tab.press_in(button, "escape")  // Any key would close a tooltip, so this one goes first.
      before = tab.screen()
      tab.press("enter")
      tab.press(key)
      expect tab.screen() == before
    }
  }
}
