// The requested dinner, its stars, and each evening's best result.
import test_tabs { css, open_tab, wait }
import ./helpers/kept { store_diary }
import ./helpers/player {
  expect_a_hint, expect_in_the_meal_plan, make_move, open_kitchen, shut_door, take_apart,
}
import ./helpers/screen { expect_served, shelf, shelf_names, stars_awarded }

with test_tabs

test "the note asks for tonight's dinner, and ticks each dish while it's on a shelf" {
  tab = open_kitchen("/#night-7")
  expect tab.is_visible("Sunday, week 1") and tab.is_visible("Two courses")
  expect tab.texts(css(".course")) == ["pasta", "pancake"]
  make_move(tab, "spaghetti, top shelf")
  expect tab.texts(css(".course.ready")) == ["pasta"]
  expect tab.texts(css(".gauge")) == ["Opening 2", "Par 3"]
  take_apart(tab, "pasta, top shelf")
  expect tab.count(css(".course.ready")) == 0
}

test "a dish loses its tick when it falls into the drawer" {
  tab = open_kitchen("/#night-20")
  make_move(tab, "spaghetti, middle shelf")
  make_move(tab, "pasta, bottom shelf")
  make_move(tab, "cake, middle shelf")
  expect tab.texts(css(".course.ready")) == ["omelet"]
  take_apart(tab, "pizza, bottom shelf")
  expect tab.count("omelet, drawer") == 1 and tab.count(css(".course.ready")) == 0
}

test "the first dinner goes just as README.md shows" {
  tab = open_kitchen("/")
  expect tab.is_visible("One cold pancake") and tab.texts(css(".course")) == ["omelet"]
  expect tab.texts(css(".wanted")) == ["omelet is egg + cheese"]
  expect shelf_names.map(name => shelf(tab, name))
    == ["pickles cheese pancake mustard pickles", "milk mustard", "flour pickles milk"]
  take_apart(tab, "pancake, top shelf")
  expect shelf_names.map(name => shelf(tab, name))
    == ["pickles cheese egg milk flour", "milk mustard pickles mustard", "flour pickles milk"]
  expect tab.texts(css(".bracket b")) == ["omelet"]
  shut_door(tab)
  expect shelf_names.map(name => shelf(tab, name))
    == ["pickles omelet milk flour", "milk mustard pickles mustard", "flour pickles milk"]
  expect_served(tab, 3, "1 opening. Nobody could do it in fewer.")
  tab.click("On to tomorrow")
  expect tab.address() == "/#night-2"
}

test "dinner is served at par for three stars, and tomorrow has a fresh fridge" {
  tab = open_kitchen("/")
  make_move(tab, "pancake, top shelf")
  expect_served(tab, 3, "1 opening. Nobody could do it in fewer.")
  expect tab.attribute(css(".helping .picture"), "data-food") == "omelet"
  tab.click("On to tomorrow")
  expect tab.is_visible("Tuesday, week 1") and stars_awarded(tab) == 0
  expect shelf(tab, "top shelf") == "mustard salad pickles cheese berry"
  tab.back()
  expect shelf(tab, "top shelf") == "pickles cheese pancake mustard pickles"
}

test "two openings over par earn two stars, and three over earn one" {
  set_time_limit(120s)
  tab = open_kitchen("/#night-2")
  make_move(tab, "soup, middle shelf")
  shut_door(tab)
  (openings, stars) = each((3, 2), (4, 1))
  if openings == 4 { make_move(tab, "soup, middle shelf") }
  make_move(tab, "salad, top shelf")
  expect_served(tab, stars, "{openings} openings. It can be done in 1.")
}

test "someone who closes the dialog can still move on" {
  tab = open_kitchen("/")
  make_move(tab, "pancake, top shelf")
  tab.press("escape")
  tab.click("Next dinner")
  expect tab.is_visible("Tuesday, week 1")
}

test "a dinner counts even if the tab closes mid-animation, and the next visit goes on from there" {
  tab = open_kitchen("/")
  take_apart(tab, "pancake, top shelf")
  tab.click("Shut the door")
  wait(100ms)
  tab.close()
  expect open_tab(each("/", "/#night-99")).is_visible("Tuesday, week 1")
}

test "the meal plan keeps a night's best result, and not its latest" {
  tab = open_kitchen("/#night-2")
  make_move(tab, "salad, top shelf")
  tab.click("Cook it again")
  make_move(tab, "soup, middle shelf")
  make_move(tab, "salad, top shelf")
  expect_served(tab, 2, "2 openings. It can be done in 1.")
  tab.reload()
  expect_in_the_meal_plan(tab, 3, "3 of 63 stars")
  tab.click("Meal plan")
  expect tab.count(css(".day")) == 21
  tab.click("Tuesday, week 2: Whose birthday?, 0 stars")
  expect tab.texts(css(".course")) == ["cake"] and tab.count(css(".day")) == 0
}

test "a longer dinner without a hint doesn't lend its clean slate to a shorter one with" {
  tab = open_kitchen("/#night-2")
  first = each(false, true)
  for is_hinted in [first, not first] {
    if is_hinted { tab.click("Hint") } else { make_move(tab, "soup, middle shelf") }
    make_move(tab, "salad, top shelf")
    tab.click("Cook it again")
  }

  expect_in_the_meal_plan(tab, 2, "2 of 63 stars")
}

test "a potluck's note shows its own best result, which improves with a better dinner" {
  set_time_limit(120s)
  tab = open_kitchen("/#night-1")
  store_diary(tab, `{"fewest_openings":{"night-1":1,"potluck-4321":5}}`)
  tab.visit("/#potluck-80")
  expect tab.count(css(".best")) == 0
  tab.visit("/#potluck-4321")
  expect tab.texts(css(".best")) == ["Your best: 5 openings"]
  expect tab.count(css(".best .earned")) == 2
  make_move(tab, "spaghetti, middle shelf")
  make_move(tab, "macaroni, bottom shelf")
  make_move(tab, "pasta, bottom shelf")
  expect tab.texts(css(".best")) == ["Your best: 3 openings"]
  tab.visit("/#night-1")
  expect tab.count(css(".best")) == 0
}

test "a potluck's note shows two stars and the true openings for a dinner with a hint" {
  set_time_limit(120s)
  tab = open_kitchen("/#potluck-4321")
  if each(false, true) { store_diary(tab, `{"fewest_openings":{"potluck-4321":4}}`) }

  make_move(tab, "spaghetti, middle shelf")
  make_move(tab, "macaroni, bottom shelf")
  expect_a_hint(tab, "pasta", "3 openings in all, for two stars")
  make_move(tab, css(".under-arrow"))
  expect_served(tab, 2, "3 openings, with a hint. Cook it again without one for three stars.")
  for _ in 0..2 {
    expect tab.texts(css(".best")) == ["Your best: 3 openings"]
    expect tab.count(css(".best .earned")) == 2
    tab.reload()
  }
}
