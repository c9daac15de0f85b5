// What Hint says, and what it costs. keeping.tests has what the browser keeps of a hint.
import test_tabs { css, role, wait }
import ../rules/nights { all_nights }
import ./helpers/games { at_par, make_the_pancake, two_openings_into_a_dead_end, with_a_hint }
import ./helpers/player {
  choose_entry, expect_a_hint, expect_in_the_meal_plan, follow_hints, make_move, open_kitchen,
  shut_door, take_apart,
}
import ./helpers/screen {
  expect_a_dead_end, expect_served, log_shown, opening, says_hint_used, shelf,
}

with test_tabs

test "a hint puts back a wrong choice, points at the right one, and goes once that's taken" {
  tab = open_kitchen("/#night-3")
  take_apart(tab, "bread, top shelf")
  expect_a_hint(tab, "soup", "2 openings in all, for two stars")
  expect shelf(tab, "top shelf") == "mustard egg tomato bread pasta"
  expect tab.attribute(css(".under-arrow"), "aria-label") == "soup, middle shelf"
  make_move(tab, "soup, middle shelf")
  expect tab.count(css(".under-arrow, .advice")) == 0
}

test "a hint says what dinner will take, and if that's over par, offers the way back" {
  set_time_limit(120s)
  tab = two_openings_into_a_dead_end()
  tab.click("Go back 2 openings")
  expect_a_hint(tab, "macaroni", "9 openings in all, for two stars", ["Go back 1 opening for par"])
  tab.click("Go back 1 opening for par")
  expect opening(tab) == "2" and log_shown(tab) == "Start [pizza] (salad) (cake✗) (omelet✗)"
  expect tab.count(css(".advice")) == 0
  expect_a_hint(tab, "macaroni", "8 openings in all, for two stars")
}

test "a hint stays when there's nothing to undo or redo" {
  tab = open_kitchen("/#night-3")
  tab.click("Hint")
  tab.press(each("z", "y"))
  expect tab.count(css(".under-arrow")) == 1
}

test "following the hints serves every night's dinner at par, for the two stars that they promise" {
  set_time_limit(5m)
  number = each(1..=all_nights.size)
  tab = open_kitchen("/#night-{number}")
  par = all_nights[number - 1].par
  openings = par.with_noun("opening", "openings")
  follow_hints(tab, par, "{openings} in all, for two stars")
  expect_served(tab, 2, "{openings}, with a hint. Cook it again without one for three stars.")
}

test "at a dead end, Hint puts back the pick and just shows the notice" {
  tab = open_kitchen("/#night-3")
  make_move(tab, "bread, top shelf")
  take_apart(tab, "soup, middle shelf")
  tab.click("Hint")
  expect_a_dead_end(tab, "Go back 1 opening")
  expect tab.count(css(".advice")) == 1 and tab.count(css(".under-arrow, .piece")) == 0
}

test "a hint says when dinner can no longer be made" {
  tab = open_kitchen("/#night-3")
  make_move(tab, "soup, middle shelf")
  make_move(tab, "bread, top shelf")
  tab.click("Hint")
  expect tab.is_visible("Dead end. Dinner can't be made from here.")
}

test "Hint is free at a dead end, and so is the way back" {
  tab = open_kitchen("/#night-3")
  make_move(tab, "bread, top shelf")
  tab.click("Hint")
  expect tab.texts(css(".advice p")) == ["Dead end. Dinner can't be made from here."]
  expect not says_hint_used(tab)
  tab.click("Go back 1 opening")
  make_the_pancake(tab)
  expect_served(tab, 3, at_par)
}

test "while the door is shut, Hint is dimmed and its key costs nothing" {
  tab = open_kitchen("/#night-3")
  take_apart(tab, "soup, middle shelf")
  tab.click("Shut the door")
  expect tab.is_disabled("Hint")
  tab.press("h")
  wait(10s)
  expect not says_hint_used(tab)
  make_move(tab, "pasta, top shelf")
  expect_served(tab, 3, at_par)
}

test "Hint's tooltip and the rules give the price" {
  set_time_limit(120s)
  tab = open_kitchen("/#night-3")
  tab.hover("Hint")
  wait(1s)
  expect tab.texts(role(:tooltip)) == ["Costs the third star"] and tab.is_disabled("Restart")
  tab.click("Rules")
  expect tab.has_text(css(".help"), "A hint costs the third star")
}

test "two hints cost the third star, and cooking it again without one earns it" {
  tab = open_kitchen("/#night-3")
  expect_a_hint(tab, "soup", "2 openings in all, for two stars")
  make_move(tab, "soup, middle shelf")
  expect_a_hint(tab, "pasta", "2 openings in all, for two stars")
  make_move(tab, "pasta, top shelf")
  expect_served(tab, 2, with_a_hint)
  if each(false, true) {
    tab.press("escape")
    expect_in_the_meal_plan(tab, 2, "2 of 63 stars")
    tab.click("Restart")
  } else {
    tab.click("Cook it again")
  }

  make_the_pancake(tab)
  expect_served(tab, 3, at_par)
  tab.press("escape")
  expect_in_the_meal_plan(tab, 3, "3 of 63 stars")
}

test "over par, the dialog doesn't blame the hint, but going back for par doesn't refund it" {
  tab = open_kitchen("/#night-3")
  make_move(tab, "pasta, top shelf")
  tab.click("Hint")
  expect tab.has_text(css(".advice p"), "Dinner takes 3 openings in all, for two stars.")
  expect tab.texts(css(".advice button")) == ["Go back 1 opening for par"]
  if each(false, true) {
    tab.click("Go back 1 opening for par")
    make_the_pancake(tab)
    expect_served(tab, 2, with_a_hint)
  } else {
    make_move(tab, "soup, middle shelf")
    make_move(tab, "pasta, middle shelf")
    expect_served(tab, 2, "3 openings. It can be done in 2.")
  }
}

test "a hint just to shut the door costs the star too, though it isn't followed" {
  set_time_limit(120s)
  tab = open_kitchen("/#night-16")
  make_move(tab, "pancake, middle shelf")
  make_move(tab, "cake, middle shelf")
  tab.click("Hint")
  expect tab.texts(css(".advice p"))
    == ["Touch nothing, and shut the door. Dinner takes 7 openings in all, for two stars."]
  tab.click("Go back 1 opening for par")
  for dish in ["spaghetti", "shake", "spaghetti", "pasta"] { make_move(tab, "{dish}, top shelf") }
  expect_served(tab, 2, "5 openings, with a hint. Cook it again without one for three stars.")
}

test "a dinner that earns one star still earns it with hints" {
  set_time_limit(120s)
  tab = open_kitchen("/#night-21")
  for _ in 0..2 {
    make_move(tab, "omelet, top shelf")
    shut_door(tab)
  }

  expect_a_hint(tab, "pizza", "12 openings in all, for one star", ["Go back 4 openings for par"])
  follow_hints(tab, 8, "12 openings in all, for one star")
  expect_served(tab, 1, "12 openings. It can be done in 8.")
}

test "a hint on one evening costs nothing on another" {
  tab = open_kitchen("/#night-1")
  tab.click("Hint")
  tab.click("Meal plan")
  tab.click("Tuesday, week 1: Over the edge, 0 stars")
  make_move(tab, "salad, top shelf")
  expect_served(tab, 3, "1 opening. Nobody could do it in fewer.")
}

test "Restart wipes out a hint, even if the log has only Start" {
  tab = open_kitchen("/#night-1")
  expect tab.is_disabled("Restart")
  tab.press_in("Hint", "h")
  expect tab.is_enabled("Restart") and tab.count(css(".under-arrow, .advice")) == 2
  tab.press("r")
  expect tab.is_disabled("Restart") and tab.count(css(".under-arrow, .advice")) == 0
  expect tab.is_disabled("Undo")
  make_move(tab, "pancake, top shelf")
  expect_served(tab, 3, "1 opening. Nobody could do it in fewer.")
}

test "neither Undo, Redo nor the log sheds a hint, even after dinner" {
  tab = open_kitchen("/#night-3")
  make_move(tab, "soup, middle shelf")
  tab.click("Hint")
  tab.click("Undo")
  make_the_pancake(tab)
  expect_served(tab, 2, with_a_hint)
  tab.press("escape")
  choose_entry(tab, 0)
  tab.click("Redo")
  make_move(tab, "pasta, top shelf")
  expect_served(tab, 2, with_a_hint)
}

test "a hint after going back from a dinner costs its star, but the best result stands" {
  tab = open_kitchen("/#night-3")
  make_the_pancake(tab)
  expect_served(tab, 3, at_par)
  tab.press("escape")
  choose_entry(tab, 1)
  for button in ["Hint", "Redo"] { tab.click(button) }
  wait(1s)
  expect_served(tab, 2, with_a_hint)
  tab.press("escape")
  expect_in_the_meal_plan(tab, 3, "3 of 63 stars")
}

test "undoing a Restart counts a hint from before it, or since" {
  tab = open_kitchen("/#night-3")
  make_move(tab, "soup, middle shelf")
  (keys, stars) = each(("h r z", 2), ("r h z", 2), ("r z", 3), ("r h r z", 3))
  for key in keys.words() { tab.press(key) }
  expect log_shown(tab) == "Start [soup]"
  make_move(tab, "pasta, top shelf")
  expect_served(tab, stars, if stars == 3 { at_par } else { with_a_hint })
}

test "one Undo too many doesn't bring an old hint into a new try" {
  tab = open_kitchen("/#night-3")
  make_move(tab, "pasta, top shelf")
  for button in ["Hint", "Restart"] { tab.click(button) }
  make_move(tab, "soup, middle shelf")
  for key in ["z", "z", "y"] { tab.press(key) }
  expect log_shown(tab) == "Start [soup]"
  make_move(tab, "pasta, top shelf")
  expect_served(tab, 3, at_par)
}

test "a try that's returned to says that it has had a hint, and that two stars are the most" {
  tab = open_kitchen("/#night-1")
  tab.click("Hint")
  tab.reload()
  expect says_hint_used(tab)
  expect tab.texts(css(".fridge [role=status]")) == ["Hint used at most"]
  expect tab.name_of(css(".fridge [role=status] .stars")) == "2 of 3 stars"
  expect tab.count(css(".fridge .earned")) == 2
}
