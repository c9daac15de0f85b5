// Leaves half-played evenings, and comes back to them.
import test_tabs { css, open_tab, wait }
import ./page_tests/helpers/games { expect_the_feast_at, two_moves_into_the_feast }
import ./page_tests/helpers/kept { kept_log, store_diary, store_log, store_muted }
import ./page_tests/helpers/player {
  expect_in_the_meal_plan, leave_and_return, make_move, open_kitchen, take_apart,
}
import ./page_tests/helpers/screen { expect_served, opening, shelf, stars_awarded }

with test_tabs

test "a reload keeps the finished openings, and Undo goes back through them" {
  tab = two_moves_into_the_feast()
  take_apart(tab, "cake, top shelf")
  tab.reload()
  expect_the_feast_at(tab, 3)
  tab.click("Undo")
  expect_the_feast_at(tab, 2)
  tab.reload()
  expect_the_feast_at(tab, 2)
  tab.click("Undo")
  expect_the_feast_at(tab, 1)
  expect tab.is_disabled("Undo")
}

test "an opening is kept as the door shuts, and still counts against the stars" {
  first = open_kitchen("/#night-2")
  take_apart(first, "soup, middle shelf")
  first.click("Shut the door")
  wait(100ms)
  first.close()

  tab = open_tab("/#night-2")
  expect opening(tab) == "2" and shelf(tab, "middle shelf") == "tomato milk pickles milk"
  make_move(tab, "salad, top shelf")
  expect_served(tab, 2, "2 openings. It can be done in 1.")
  tab.reload()
  expect opening(tab) == "1" and shelf(tab, "middle shelf") == "soup pickles milk"
  expect_in_the_meal_plan(tab, 2, "2 of 63 stars")
}

test "a potluck and a planned night are each kept, until they're served" {
  set_time_limit(120s)
  tab = open_kitchen("/#potluck-4321")
  expect tab.count(css(".best")) == 0
  make_move(tab, "spaghetti, middle shelf")
  tab.click("Meal plan")
  tab.click("Sunday, week 3: The Sunday feast, 0 stars")
  make_move(tab, "pizza, bottom shelf")
  tab.back()
  expect opening(tab) == "2" and shelf(tab, "middle shelf") == "berry pasta salad mustard"
  make_move(tab, "macaroni, bottom shelf")
  make_move(tab, "pasta, bottom shelf")
  expect tab.is_visible("Dinner is served!")
  tab.reload()
  expect opening(tab) == "1" and shelf(tab, "middle shelf") == "berry spaghetti cheese mustard"
  expect tab.texts(css(".best")) == ["Your best: 3 openings"]
  expect tab.count(css(".best .earned")) == 3
  tab.visit("/#night-21")
  expect_the_feast_at(tab, 2)
}

test "nothing makes an entrance on a return, but the next move's pieces do" {
  entering = css(":is(.door, .figure, .bracket):not(.still)")
  tab = open_kitchen("/#night-3")
  expect tab.count(entering) == 1 + 12
  make_move(tab, "soup, middle shelf")
  leave_and_return(tab)
  expect tab.count(css(".bracket")) == 1 and tab.count(css(".shut")) == 0
  expect tab.count(entering) == 0
  take_apart(tab, "pasta, top shelf")
  expect tab.count(css(".figure:not(.still)")) == 2 and tab.count(css(".door.still")) == 1
}

test "a page that the browser put to sleep wakes with the picked dish whole" {
  tab = two_moves_into_the_feast()
  take_apart(tab, "cake, top shelf")
  tab.fire_event(css("body"), "pagehide")
  tab.fire_event(css("body"), "pageshow")
  expect_the_feast_at(tab, 3)
}

// Players' browsers have this text, so it has to go on meaning the same.
test "what's kept for an evening is its moves, before and after the player's place" {
  tab = two_moves_into_the_feast()
  tab.click("Undo")
  kept = `{"moves":[{"uncook":{"level":2,"at":1}}],"later":[{"uncook":{"level":2,"at":3}}]}`
  expect kept_log(tab, "night-21") == kept
}

test "an evening that was kept before there was a log still resumes" {
  tab = open_kitchen("/#night-21")
  kept = `{"moves":[{"uncook":{"level":2,"at":1}},{"uncook":{"level":2,"at":3}}]}`
  store_log(tab, "night-21", kept)
  tab.reload()
  expect_the_feast_at(tab, 3)
  expect tab.is_disabled("Redo")
}

test "a night opens fresh if even a faded entry isn't legal play" {
  tab = open_kitchen("/#night-21")
  pizza = `{"uncook":{"level":2,"at":1}}`
  store_log(tab, "night-21", "\{\"moves\":[{pizza}],\"later\":[{each(pizza, "7")}]}")
  tab.reload()
  expect_the_feast_at(tab, 1)
  expect tab.is_disabled("Redo")
}

test "a night opens fresh if what's kept is nonsense or isn't legal play" {
  set_time_limit(120s)
  tab = open_kitchen("/#night-1")
  make_move(tab, "pancake, top shelf")
  tab.visit("/#night-21")
  make_move(tab, "pizza, bottom shelf")
  (pizza, berry) = (`{"uncook":{"level":2,"at":1}}`, `{"uncook":{"level":2,"at":3}}`)
  moves = each(
    "spilled milk",
    berry,
    `"just_shut"`,
    `{"uncook":{"level":3,"at":0}}`,
    `{"uncook":{"level":0,"at":-1}}`,
    `{"uncook":{"level":0,"at":72057594037927935}}`,
    "{pizza},{pizza}",
  )
  store_log(tab, "night-21", "\{\"moves\":[{moves}]}")
  tab.reload()
  expect_the_feast_at(tab, 1)
  expect tab.is_disabled("Undo")
  make_move(tab, "pizza, bottom shelf")
  tab.reload()
  expect_the_feast_at(tab, 2)
  tab.click("Meal plan")
  expect tab.count("Monday, week 1: One cold pancake, 3 stars") == 1
}

test "kept moves that already make the dinner open fresh, and earn nothing" {
  tab = open_kitchen("/#night-2")
  pancake = `{"moves":[{"uncook":{"level":0,"at":2}}]}`
  store_log(tab, "night-1", pancake)
  tab.visit("/#night-1")
  wait(5s)
  expect shelf(tab, "top shelf") == "pickles cheese pancake mustard pickles"
  expect_in_the_meal_plan(tab, 0, "0 of 63 stars")
}

test "on one evening the last change wins, and a pick that's put back is no change" {
  set_time_limit(120s)
  idle = open_kitchen("/#night-21")
  busy = open_tab("/#night-21")
  make_move(busy, "pizza, bottom shelf")
  make_move(busy, "macaroni, bottom shelf")
  take_apart(idle, "cake, top shelf")
  idle.click(each("Undo", "Restart", "Hint"))
  busy.reload()
  expect_the_feast_at(busy, 3)
  make_move(idle, "pizza, bottom shelf")
  busy.reload()
  expect_the_feast_at(busy, 2)
}

test "the game plays on if the browser won't store anything" {
  tab = open_kitchen("/#night-2")
  tab.set_storage_full(true)
  make_move(tab, "soup, middle shelf")
  tab.press("r")
  tab.press("z")
  expect opening(tab) == "2"
  make_move(tab, "salad, top shelf")
  expect stars_awarded(tab) == 2
  tab.click("On to tomorrow")
  expect tab.is_visible("Wednesday, week 1")
}

test "the best results and the sound switch that an earlier version saved still load" {
  tab = open_tab("/")
  store_diary(tab, `{"fewest_openings":{"night-1":1,"night-2":2}}`)
  store_muted(tab, "true")
  tab.reload()
  expect tab.attribute("Sound", "aria-pressed") == "false"
  expect_in_the_meal_plan(tab, 3, "5 of 63 stars")
}
