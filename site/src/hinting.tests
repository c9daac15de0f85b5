// What a hint costs, and what doesn't pay for it.
import test_tabs { BrowserTab, css, open_tab, role, wait }
import ./page_tests/helpers/games { at_par, make_the_pancake, with_a_hint }
import ./page_tests/helpers/kept { kept_log, store_diary, store_log }
import ./page_tests/helpers/player {
  choose_entry, expect_a_hint, expect_in_the_meal_plan, follow_hints, leave_and_return, make_move,
  open_kitchen, shut_door, take_apart,
}
import ./page_tests/helpers/screen { expect_served, log_shown, says_hint_used }

with test_tabs

test "two hints cost the third star, and cooking it again without one earns it" {
  tab = open_kitchen("/#night-3")
  expect_a_hint(tab, "soup", "2 openings in all, for two stars")
  make_move(tab, "soup, middle shelf")
  expect_a_hint(tab, "pasta", "2 openings in all, for two stars")
  make_move(tab, "pasta, top shelf")
  expect_served(tab, 2, with_a_hint)
  if each(false, true) {
    tab.press("escape")
    expect_in_the_meal_plan(tab, 2, "2 of 63 stars")
    tab.click("Restart")
  } else {
    tab.click("Cook it again")
  }

  make_the_pancake(tab)
  expect_served(tab, 3, at_par)
  tab.press("escape")
  expect_in_the_meal_plan(tab, 3, "3 of 63 stars")
}

test "Hint is free at a dead end, and so is the way back" {
  tab = open_kitchen("/#night-3")
  make_move(tab, "bread, top shelf")
  tab.click("Hint")
  expect tab.texts(css(".advice p")) == ["Dead end. Dinner can't be made from here."]
  expect not says_hint_used(tab)
  tab.click("Go back 1 opening")
  make_the_pancake(tab)
  expect_served(tab, 3, at_par)
}

test "over par, the dialog doesn't blame the hint, but going back for par doesn't refund it" {
  tab = open_kitchen("/#night-3")
  make_move(tab, "pasta, top shelf")
  tab.click("Hint")
  expect tab.has_text(css(".advice p"), "Dinner takes 3 openings in all, for two stars.")
  expect tab.texts(css(".advice button")) == ["Go back 1 opening for par"]
  if each(false, true) {
    tab.click("Go back 1 opening for par")
    make_the_pancake(tab)
    expect_served(tab, 2, with_a_hint)
  } else {
    make_move(tab, "soup, middle shelf")
    make_move(tab, "pasta, middle shelf")
    expect_served(tab, 2, "3 openings. It can be done in 2.")
  }
}

test "a hint just to shut the door costs the star too, though it isn't followed" {
  set_time_limit(120s)
  tab = open_kitchen("/#night-16")
  make_move(tab, "pancake, middle shelf")
  make_move(tab, "cake, middle shelf")
  tab.click("Hint")
  expect tab.texts(css(".advice p"))
    == ["Touch nothing, and shut the door. Dinner takes 7 openings in all, for two stars."]
  tab.click("Go back 1 opening for par")
  for dish in ["spaghetti", "shake", "spaghetti", "pasta"] { make_move(tab, "{dish}, top shelf") }
  expect_served(tab, 2, "5 openings, with a hint. Cook it again without one for three stars.")
}

test "a dinner that earns one star still earns it with hints" {
  set_time_limit(120s)
  tab = open_kitchen("/#night-21")
  for _ in 0..2 {
    make_move(tab, "omelet, top shelf")
    shut_door(tab)
  }

  expect_a_hint(tab, "pizza", "12 openings in all, for one star", ["Go back 4 openings for par"])
  follow_hints(tab, 8, "12 openings in all, for one star")
  expect_served(tab, 1, "12 openings. It can be done in 8.")
}

test "Restart wipes out a hint, even if the log has only Start" {
  tab = open_kitchen("/#night-1")
  expect tab.is_disabled("Restart")
  tab.press_in("Hint", "h")
  expect tab.is_enabled("Restart") and tab.count(css(".hinted, .advice")) == 2
  tab.press("r")
  expect tab.is_disabled("Restart") and tab.count(css(".hinted, .advice")) == 0
  expect tab.is_disabled("Undo")
  make_move(tab, "pancake, top shelf")
  expect_served(tab, 3, "1 opening. Nobody could do it in fewer.")
}

test "a hint on one evening costs nothing on another" {
  tab = open_kitchen("/#night-1")
  tab.click("Hint")
  tab.click("Meal plan")
  tab.click("Tuesday, week 1: Over the edge, 0 stars")
  make_move(tab, "salad, top shelf")
  expect_served(tab, 3, "1 opening. Nobody could do it in fewer.")
}

test "neither Undo, Redo nor the log sheds a hint, even after dinner" {
  tab = open_kitchen("/#night-3")
  make_move(tab, "soup, middle shelf")
  tab.click("Hint")
  tab.click("Undo")
  make_the_pancake(tab)
  expect_served(tab, 2, with_a_hint)
  tab.press("escape")
  choose_entry(tab, 0)
  tab.click("Redo")
  make_move(tab, "pasta, top shelf")
  expect_served(tab, 2, with_a_hint)
}

test "undoing a Restart counts a hint from before it, or since" {
  tab = open_kitchen("/#night-3")
  make_move(tab, "soup, middle shelf")
  (keys, stars) = each(("h r z", 2), ("r h z", 2), ("r z", 3), ("r h r z", 3))
  for key in keys.words() { tab.press(key) }
  expect log_shown(tab) == "Start [soup]"
  make_move(tab, "pasta, top shelf")
  expect_served(tab, stars, if stars == 3 { at_par } else { with_a_hint })
}

test "once the door has shut on a new try, Undo stops at Start and leaves its moves for Redo" {
  set_time_limit(120s)
  tab = open_kitchen("/#night-21")
  make_move(tab, "pizza, bottom shelf")
  for button in ["Hint", "Restart"] { tab.click(button) }
  for dish in ["pizza", "macaroni", "macaroni"] { make_move(tab, "{dish}, bottom shelf") }
  for _ in 0..6 { tab.press("z") }
  expect log_shown(tab) == "[Start] (pizza) (macaroni) (macaroni)" and tab.is_disabled("Undo")
  expect not says_hint_used(tab)
  for _ in 0..3 { tab.press("y") }
  expect log_shown(tab) == "Start pizza macaroni [macaroni]"
}

test "one Undo too many doesn't bring an old hint into a new try" {
  tab = open_kitchen("/#night-3")
  make_move(tab, "pasta, top shelf")
  for button in ["Hint", "Restart"] { tab.click(button) }
  make_move(tab, "soup, middle shelf")
  for key in ["z", "z", "y"] { tab.press(key) }
  expect log_shown(tab) == "Start [soup]"
  make_move(tab, "pasta, top shelf")
  expect_served(tab, 3, at_par)
}

test "a pick doesn't end the chance to undo a Restart" {
  tab = open_kitchen("/#night-3")
  make_move(tab, "soup, middle shelf")
  for button in ["Hint", "Restart"] { tab.click(button) }
  expect not says_hint_used(tab)
  take_apart(tab, "bread, top shelf")
  for _ in 0..2 { tab.press("z") }
  expect log_shown(tab) == "Start [soup]" and says_hint_used(tab)
  make_move(tab, "pasta, top shelf")
  expect_served(tab, 2, with_a_hint)
}

test "three stars from when hints were free outlast a dinner with a hint" {
  tab = open_kitchen("/#night-3")
  store_diary(tab, `{"fewest_openings":{"night-1":1,"night-3":2}}`)
  tab.click("Hint")
  make_the_pancake(tab)
  expect_served(tab, 2, with_a_hint)
  tab.reload()
  expect_in_the_meal_plan(tab, 3, "6 of 63 stars")
}

test "a longer dinner without a hint doesn't lend its clean slate to a shorter one with" {
  tab = open_kitchen("/#night-2")
  first = each(false, true)
  for is_hinted in [first, not first] {
    if is_hinted { tab.click("Hint") } else { make_move(tab, "soup, middle shelf") }
    make_move(tab, "salad, top shelf")
    tab.click("Cook it again")
  }

  expect_in_the_meal_plan(tab, 2, "2 of 63 stars")
}

test "a potluck's note shows two stars and the true openings for a dinner with a hint" {
  set_time_limit(120s)
  tab = open_kitchen("/#potluck-4321")
  if each(false, true) { store_diary(tab, `{"fewest_openings":{"potluck-4321":4}}`) }

  make_move(tab, "spaghetti, middle shelf")
  make_move(tab, "macaroni, bottom shelf")
  expect_a_hint(tab, "pasta", "3 openings in all, for two stars")
  make_move(tab, css(".hinted"))
  expect_served(tab, 2, "3 openings, with a hint. Cook it again without one for three stars.")
  for _ in 0..2 {
    expect tab.texts(css(".best")) == ["Your best: 3 openings"]
    expect tab.count(css(".best .earned")) == 2
    tab.reload()
  }
}

test "a hint still counts on a return, even if the log has only Start" {
  tab = open_kitchen("/#night-3")
  tab.click("Hint")
  has_moved = each(false, true)
  if has_moved { make_move(tab, "soup, middle shelf") }
  leave_and_return(tab)
  expect tab.is_enabled("Restart")
  if not has_moved { make_move(tab, "soup, middle shelf") }
  make_move(tab, "pasta, top shelf")
  expect_served(tab, 2, with_a_hint)

  // An evening that's left served opens fresh.
  tab.reload()
  make_the_pancake(tab)
  expect_served(tab, 3, at_par)
}

// Players' browsers have this text, so it has to go on meaning the same.
test "a hint is kept at once, and so are the Restart that wipes it out and the Undo of that" {
  tab = open_kitchen("/#night-3")
  tab.click("Hint")
  expect kept_log(tab, "night-3") == `{"moves":[],"later":[],"is_hinted":true}`
  tab.click("Restart")
  expect kept_log(tab, "night-3") is none

  make_move(tab, "soup, middle shelf")
  for key in ["h", "r", "z"] { tab.press(key) }
  expect kept_log(tab, "night-3")
    == `{"moves":[{"uncook":{"level":1,"at":2}}],"later":[],"is_hinted":true}`
}

test "a hint in an idle tab erases none of another tab's moves, and a reload doesn't shed it" {
  idle = open_kitchen("/#night-3")
  make_move(open_tab("/#night-3"), "soup, middle shelf")
  idle.click("Hint")
  idle.reload()
  expect log_shown(idle) == "Start [soup]"
  make_move(idle, "pasta, top shelf")
  expect_served(idle, 2, with_a_hint)
}

test "a night whose log isn't legal play opens with a clean slate, and then keeps a new hint" {
  tab = open_kitchen("/#night-3")
  store_log(tab, "night-3", each(`{"moves":["just_shut"],"is_hinted":true}`, "spilled milk"))
  tab.reload()
  expect tab.is_disabled("Restart")
  tab.click("Hint")
  tab.reload()
  make_the_pancake(tab)
  expect_served(tab, 2, with_a_hint)
}

test "a hint costs the star even if the browser won't store it" {
  tab = open_kitchen("/#night-3")
  tab.set_storage_full(true)
  tab.click("Hint")
  make_the_pancake(tab)
  expect_served(tab, 2, with_a_hint)
}

// Night 1 is served, night 21 is half played, and there's no room for night 3's hint.
fn a_hint_that_cannot_be_kept() -> BrowserTab {
  tab = open_kitchen("/#night-1")
  make_move(tab, "pancake, top shelf")
  tab.visit("/#night-21")
  make_move(tab, "pizza, bottom shelf")
  tab.visit("/#night-3")
  make_move(tab, "soup, middle shelf")
  tab.set_storage_full(true)
  tab.click("Hint")
  tab
}

test "if a hint can't be kept, that evening opens fresh, and nothing else is lost" {
  set_time_limit(120s)
  tab = a_hint_that_cannot_be_kept()
  tab.reload()
  expect log_shown(tab) == "[Start]" and tab.is_disabled("Restart") and not says_hint_used(tab)
  expect_in_the_meal_plan(tab, 0, "3 of 63 stars")
  tab.visit("/#night-21")
  expect log_shown(tab) == "Start [pizza]"
}

test "if a hint can't be kept, the try on the screen plays on with its log and its hint" {
  set_time_limit(120s)
  tab = a_hint_that_cannot_be_kept()
  expect log_shown(tab) == "Start [soup]" and says_hint_used(tab)
  make_move(tab, "pasta, top shelf")
  expect_served(tab, 2, with_a_hint)
}

test "once there's room, the next hint is kept with the whole try, and not in place of it" {
  set_time_limit(120s)
  tab = a_hint_that_cannot_be_kept()
  tab.set_storage_full(false)
  tab.click("Hint")
  tab.reload()
  expect log_shown(tab) == "Start [soup]"
  make_move(tab, "pasta, top shelf")
  expect_served(tab, 2, with_a_hint)
}

test "a hint that was kept stays kept, when a later move can't be" {
  tab = open_kitchen("/#night-3")
  tab.click("Hint")
  tab.set_storage_full(true)
  make_move(tab, "soup, middle shelf")
  tab.reload()
  make_the_pancake(tab)
  expect_served(tab, 2, with_a_hint)
}

test "a move that can't be kept doesn't leave another tab's log to come back to without the hint" {
  tab = open_kitchen("/#night-3")
  tab.click("Hint")
  other = open_tab("/#night-3")
  other.click("Restart")
  make_move(other, "soup, middle shelf")
  tab.set_storage_full(true)
  make_move(tab, "soup, middle shelf")
  tab.reload()
  expect log_shown(tab) == "[Start]" and tab.is_disabled("Restart")
}

test "a try that's returned to says that it has had a hint, and that two stars are the most" {
  tab = open_kitchen("/#night-1")
  tab.click("Hint")
  tab.reload()
  expect says_hint_used(tab)
  expect tab.texts(css(".fridge [role=status]")) == ["Hint used at most"]
  expect tab.name_of(css(".fridge [role=status] .stars")) == "2 of 3 stars"
  expect tab.count(css(".fridge .earned")) == 2
}

test "Hint's tooltip and the rules give the price" {
  set_time_limit(120s)
  tab = open_kitchen("/#night-3")
  tab.hover("Hint")
  wait(1s)
  expect tab.texts(role(:tooltip)) == ["Costs the third star"] and tab.is_disabled("Restart")
  tab.click("Rules")
  expect tab.has_text(css(".help"), "A hint costs the third star")
}
