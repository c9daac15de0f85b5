// What a hint costs, and what doesn't pay for it.
import test_tabs { css }
import ./page_tests/helpers/kept { store_diary }
import ./page_tests/helpers/player {
  expect_a_hint, expect_in_the_meal_plan, make_move, open_kitchen,
}
import ./page_tests/helpers/screen { expect_served }

with test_tabs

test "a longer dinner without a hint doesn't lend its clean slate to a shorter one with" {
  tab = open_kitchen("/#night-2")
  first = each(false, true)
  for is_hinted in [first, not first] {
    if is_hinted { tab.click("Hint") } else { make_move(tab, "soup, middle shelf") }
    make_move(tab, "salad, top shelf")
    tab.click("Cook it again")
  }

  expect_in_the_meal_plan(tab, 2, "2 of 63 stars")
}

test "a potluck's note shows two stars and the true openings for a dinner with a hint" {
  set_time_limit(120s)
  tab = open_kitchen("/#potluck-4321")
  if each(false, true) { store_diary(tab, `{"fewest_openings":{"potluck-4321":4}}`) }

  make_move(tab, "spaghetti, middle shelf")
  make_move(tab, "macaroni, bottom shelf")
  expect_a_hint(tab, "pasta", "3 openings in all, for two stars")
  make_move(tab, css(".hinted"))
  expect_served(tab, 2, "3 openings, with a hint. Cook it again without one for three stars.")
  for _ in 0..2 {
    expect tab.texts(css(".best")) == ["Your best: 3 openings"]
    expect tab.count(css(".best .earned")) == 2
    tab.reload()
  }
}
