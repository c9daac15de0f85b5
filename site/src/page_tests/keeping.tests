// What the browser keeps of an evening, and how a return or another tab finds it.
// full_storage.tests has what happens when there's no room.
import test_tabs { css, open_tab, wait }
import ./helpers/games {
  at_par, expect_the_feast_at, make_the_pancake, two_moves_into_the_feast, with_a_hint,
}
import ./helpers/kept { kept_log, store_diary, store_log, store_muted }
import ./helpers/player {
  expect_in_the_meal_plan, leave_and_return, make_move, open_kitchen, take_apart,
}
import ./helpers/screen { expect_served, log_shown, opening, says_hint_used, shelf, stars_awarded }

with test_tabs

test "a reload keeps the finished openings, and Undo goes back through them" {
  tab = two_moves_into_the_feast()
  take_apart(tab, "cake, top shelf")
  tab.reload()
  expect_the_feast_at(tab, 3)
  tab.click("Undo")
  expect_the_feast_at(tab, 2)
  tab.reload()
  expect_the_feast_at(tab, 2)
  tab.click("Undo")
  expect_the_feast_at(tab, 1)
  expect tab.is_disabled("Undo")
}

test "an opening is kept as the door shuts, and still counts against the stars" {
  first = open_kitchen("/#night-2")
  take_apart(first, "soup, middle shelf")
  first.click("Shut the door")
  wait(100ms)
  first.close()

  tab = open_tab("/#night-2")
  expect opening(tab) == "2" and shelf(tab, "middle shelf") == "tomato milk pickles milk"
  make_move(tab, "salad, top shelf")
  expect_served(tab, 2, "2 openings. It can be done in 1.")
  tab.reload()
  expect opening(tab) == "1" and shelf(tab, "middle shelf") == "soup pickles milk"
  expect_in_the_meal_plan(tab, 2, "2 of 63 stars")
}

test "a potluck and a planned night are each kept, until they're served" {
  set_time_limit(120s)
  tab = open_kitchen("/#potluck-4321")
  expect tab.count(css(".best")) == 0
  make_move(tab, "spaghetti, middle shelf")
  tab.click("Meal plan")
  tab.click("Sunday, week 3: The Sunday feast, 0 stars")
  make_move(tab, "pizza, bottom shelf")
  tab.back()
  expect opening(tab) == "2" and shelf(tab, "middle shelf") == "berry pasta salad mustard"
  make_move(tab, "macaroni, bottom shelf")
  make_move(tab, "pasta, bottom shelf")
  expect tab.is_visible("Dinner is served!")
  tab.reload()
  expect opening(tab) == "1" and shelf(tab, "middle shelf") == "berry spaghetti cheese mustard"
  expect tab.texts(css(".best")) == ["Your best: 3 openings"]
  expect tab.count(css(".best .earned")) == 3
  tab.visit("/#night-21")
  expect_the_feast_at(tab, 2)
}

test "a page that the browser put to sleep wakes with the picked dish whole" {
  tab = two_moves_into_the_feast()
  take_apart(tab, "cake, top shelf")
  tab.fire_event(css("body"), "pagehide")
  tab.fire_event(css("body"), "pageshow")
  expect_the_feast_at(tab, 3)
}

test "a hint still counts on a return, even if the log has only Start" {
  tab = open_kitchen("/#night-3")
  tab.click("Hint")
  has_moved = each(false, true)
  if has_moved { make_move(tab, "soup, middle shelf") }
  leave_and_return(tab)
  expect tab.is_enabled("Restart")
  if not has_moved { make_move(tab, "soup, middle shelf") }
  make_move(tab, "pasta, top shelf")
  expect_served(tab, 2, with_a_hint)

  // An evening that's left served opens fresh.
  tab.reload()
  make_the_pancake(tab)
  expect_served(tab, 3, at_par)
}

test "on one evening the last change wins, and a pick that's put back is no change" {
  set_time_limit(120s)
  idle = open_kitchen("/#night-21")
  busy = open_tab("/#night-21")
  make_move(busy, "pizza, bottom shelf")
  make_move(busy, "macaroni, bottom shelf")
  take_apart(idle, "cake, top shelf")
  idle.click(each("Undo", "Restart", "Hint"))
  busy.reload()
  expect_the_feast_at(busy, 3)
  make_move(idle, "pizza, bottom shelf")
  busy.reload()
  expect_the_feast_at(busy, 2)
}

test "a move in another tab replaces a kept hint" {
  tab = open_kitchen("/#night-3")
  other = open_tab("/#night-3")
  tab.click("Hint")
  make_move(other, "soup, middle shelf")
  tab.reload()
  expect log_shown(tab) == "Start [soup]" and not says_hint_used(tab)
}

test "an idle tab's hint counts against another tab's moves, and its Restart then erases them" {
  idle = open_kitchen("/#night-3")
  busy = open_tab("/#night-3")
  make_move(busy, "soup, middle shelf")
  idle.click("Hint")
  busy.reload()
  expect log_shown(busy) == "Start [soup]" and says_hint_used(busy)
  idle.click("Restart")
  busy.reload()
  expect log_shown(busy) == "[Start]"
}

test "a hint in an idle tab erases none of another tab's moves, and a reload doesn't shed it" {
  idle = open_kitchen("/#night-3")
  make_move(open_tab("/#night-3"), "soup, middle shelf")
  idle.click("Hint")
  idle.reload()
  expect log_shown(idle) == "Start [soup]"
  make_move(idle, "pasta, top shelf")
  expect_served(idle, 2, with_a_hint)
}

// Players' browsers have this text, so it has to go on meaning the same.
test "what's kept for an evening is its moves, before and after the player's place" {
  tab = two_moves_into_the_feast()
  tab.click("Undo")
  kept = `{"moves":[{"uncook":{"level":2,"at":1}}],"later":[{"uncook":{"level":2,"at":3}}]}`
  expect kept_log(tab, "night-21") == kept
}

// Players' browsers have this text, so it has to go on meaning the same.
test "a hint is kept at once, and so are the Restart that wipes it out and the Undo of that" {
  tab = open_kitchen("/#night-3")
  tab.click("Hint")
  expect kept_log(tab, "night-3") == `{"moves":[],"later":[],"is_hinted":true}`
  tab.click("Restart")
  expect kept_log(tab, "night-3") is none

  make_move(tab, "soup, middle shelf")
  for key in ["h", "r", "z"] { tab.press(key) }
  expect kept_log(tab, "night-3")
    == `{"moves":[{"uncook":{"level":1,"at":2}}],"later":[],"is_hinted":true}`
}

test "an evening that was kept before there was a log still resumes" {
  tab = open_kitchen("/#night-21")
  kept = `{"moves":[{"uncook":{"level":2,"at":1}},{"uncook":{"level":2,"at":3}}]}`
  store_log(tab, "night-21", kept)
  tab.reload()
  expect_the_feast_at(tab, 3)
  expect tab.is_disabled("Redo")
}

test "the best results and the sound switch that an earlier version saved still load" {
  tab = open_tab("/")
  store_diary(tab, `{"fewest_openings":{"night-1":1,"night-2":2}}`)
  store_muted(tab, "true")
  tab.reload()
  expect tab.attribute("Sound", "aria-pressed") == "false"
  expect_in_the_meal_plan(tab, 3, "5 of 63 stars")
}

test "three stars from when hints were free outlast a dinner with a hint" {
  tab = open_kitchen("/#night-3")
  store_diary(tab, `{"fewest_openings":{"night-1":1,"night-3":2}}`)
  tab.click("Hint")
  make_the_pancake(tab)
  expect_served(tab, 2, with_a_hint)
  tab.reload()
  expect_in_the_meal_plan(tab, 3, "6 of 63 stars")
}

test "a night opens fresh if even a faded entry isn't legal play" {
  tab = open_kitchen("/#night-21")
  pizza = `{"uncook":{"level":2,"at":1}}`
  store_log(tab, "night-21", "\{\"moves\":[{pizza}],\"later\":[{each(pizza, "7")}]}")
  tab.reload()
  expect_the_feast_at(tab, 1)
  expect tab.is_disabled("Redo")
}

test "a night opens fresh if what's kept is nonsense or isn't legal play" {
  set_time_limit(120s)
  tab = open_kitchen("/#night-1")
  make_move(tab, "pancake, top shelf")
  tab.visit("/#night-21")
  make_move(tab, "pizza, bottom shelf")
  (pizza, berry) = (`{"uncook":{"level":2,"at":1}}`, `{"uncook":{"level":2,"at":3}}`)
  moves = each(
    "spilled milk",
    berry,
    `"just_shut"`,
    `{"uncook":{"level":3,"at":0}}`,
    `{"uncook":{"level":0,"at":-1}}`,
    `{"uncook":{"level":0,"at":72057594037927935}}`,
    "{pizza},{pizza}",
  )
  store_log(tab, "night-21", "\{\"moves\":[{moves}]}")
  tab.reload()
  expect_the_feast_at(tab, 1)
  expect tab.is_disabled("Undo")
  make_move(tab, "pizza, bottom shelf")
  tab.reload()
  expect_the_feast_at(tab, 2)
  tab.click("Meal plan")
  expect tab.count("Monday, week 1: One cold pancake, 3 stars") == 1
}

test "kept moves that already make the dinner open fresh, and earn nothing" {
  tab = open_kitchen("/#night-2")
  pancake = `{"moves":[{"uncook":{"level":0,"at":2}}]}`
  store_log(tab, "night-1", pancake)
  tab.visit("/#night-1")
  wait(5s)
  expect shelf(tab, "top shelf") == "pickles cheese pancake mustard pickles"
  expect_in_the_meal_plan(tab, 0, "0 of 63 stars")
}

test "a night whose log isn't legal play opens with a clean slate, and then keeps a new hint" {
  tab = open_kitchen("/#night-3")
  store_log(tab, "night-3", each(`{"moves":["just_shut"],"is_hinted":true}`, "spilled milk"))
  tab.reload()
  expect tab.is_disabled("Restart")
  tab.click("Hint")
  tab.reload()
  make_the_pancake(tab)
  expect_served(tab, 2, with_a_hint)
}

test "a diary that can't be read is no obstacle" {
  tab = open_kitchen("/")
  store_diary(tab, "spilled milk")
  tab.reload()
  make_move(tab, "pancake, top shelf")
  expect stars_awarded(tab) == 3
}

test "the sound stays off once it's been turned off" {
  tab = open_tab("/")
  expect tab.attribute("Sound", "aria-pressed") == "true"
  tab.click("Sound")
  tab.reload()
  expect tab.attribute("Sound", "aria-pressed") == "false"
}
