import test_tabs { BrowserTab, css, open_blank_tab, open_tab, wait }
import ./page_tests/helpers/kept { store_diary }
import ./page_tests/helpers/player {
  expect_in_the_meal_plan, follow_hints, make_move, open_kitchen, take_apart,
}
import ./page_tests/helpers/screen { expect_served, shelf, stars_awarded }

with test_tabs

test "dinner is served at par for three stars, and tomorrow has a fresh fridge" {
  tab = open_kitchen("/")
  make_move(tab, "pancake, top shelf")
  expect_served(tab, 3, "1 opening. Nobody could do it in fewer.")
  expect tab.attribute(css(".helping .picture"), "data-food") == "omelet"
  tab.click("On to tomorrow")
  expect tab.is_visible("Tuesday, week 1") and stars_awarded(tab) == 0
  expect shelf(tab, "top shelf") == "mustard salad pickles cheese berry"
  tab.back()
  expect shelf(tab, "top shelf") == "pickles cheese pancake mustard pickles"
}

test "someone who closes the dialog can still move on" {
  tab = open_kitchen("/")
  make_move(tab, "pancake, top shelf")
  tab.press("escape")
  tab.click("Next dinner")
  expect tab.is_visible("Tuesday, week 1")
}

test "the meal plan keeps a night's best result, and not its latest" {
  tab = open_kitchen("/#night-2")
  make_move(tab, "salad, top shelf")
  tab.click("Cook it again")
  make_move(tab, "soup, middle shelf")
  make_move(tab, "salad, top shelf")
  expect_served(tab, 2, "2 openings. It can be done in 1.")
  tab.reload()
  expect_in_the_meal_plan(tab, 3, "3 of 63 stars")
  tab.click("Meal plan")
  expect tab.count(css(".day")) == 21
  tab.click("Tuesday, week 2: Whose birthday?, 0 stars")
  expect tab.texts(css(".course")) == ["cake"] and tab.count(css(".day")) == 0
}

test "a dinner counts even if the tab closes mid-animation, and the next visit goes on from there" {
  tab = open_kitchen("/")
  take_apart(tab, "pancake, top shelf")
  tab.click("Shut the door")
  wait(100ms)
  tab.close()
  expect open_tab(each("/", "/#night-99")).is_visible("Tuesday, week 1")
}

fn with_all_nights_served(but: Int? = none) -> BrowserTab {
  tab = open_blank_tab()
  results = List.filled_by(21, at => at + 1).filter(n => n != but).map(n => "\"night-{n}\":9")
  store_diary(tab, "\{\"fewest_openings\":\{{results.join(",")}}}")
  tab
}

test "once every night is served, an address that names no evening opens a potluck" {
  set_time_limit(120s)
  tab = with_all_nights_served()
  tab.visit(each("/", "/#night-99"))
  number = tab.address().strip_prefix("/#potluck-") else panic("it isn't a potluck")
  expect tab.is_visible("Potluck no. {number}")
  tab.reload()
  expect tab.is_visible("Potluck no. {number}")
  tab.visit("/#night-1")
  expect tab.is_visible("Monday, week 1")
}

test "until then, it opens the first night that's left" {
  tab = with_all_nights_served(but: 9)
  tab.visit("/")
  expect tab.address() == "/#night-9" and tab.is_visible("Whose birthday?")
  tab.visit("/#night-1")
  tab.visit("/#night-99")
  expect tab.address() == "/#night-9" and tab.is_visible("Whose birthday?")
}

test "a potluck's address gives a friend the same fridge, and leads on to another potluck" {
  tab = open_kitchen("/")
  tab.click("Meal plan")
  tab.click("Potluck")
  friend = open_tab(tab.address(), browser: "phone")
  friend.click("Sound")
  expect tab.address().starts_with("/#potluck-") and friend.screen() == tab.screen()
  par = tab.texts(css("#par b"))[0].to_int() else panic("the par isn't a number")
  follow_hints(tab, par, "{par} openings in all, for two stars")
  expect stars_awarded(tab) == 2 and tab.has_text(css(".verdict"), "with a hint")
  tab.click("On to tomorrow")
  expect tab.address().starts_with("/#potluck-") and tab.address() != friend.address()
}

// rules/potluck.tests pins more of them, but only a page test runs the JavaScript that players get.
test "a potluck's address shows what it always has" {
  tab = open_kitchen("/#potluck-4321")
  expect tab.is_visible("Potluck no. 4321") and tab.texts(css("#par")) == ["Par 3"]
  expect tab.texts(css(".course")) == ["pancake", "pasta"]
  expect shelf(tab, "top shelf") == "milk cheese pickles sandwich milk"
  expect shelf(tab, "middle shelf") == "berry spaghetti cheese mustard"
  expect shelf(tab, "bottom shelf") == "soup macaroni omelet"
}

test "a potluck's note shows its own best result, which improves with a better dinner" {
  set_time_limit(120s)
  tab = open_kitchen("/#night-1")
  store_diary(tab, `{"fewest_openings":{"night-1":1,"potluck-4321":5}}`)
  tab.visit("/#potluck-80")
  expect tab.count(css(".best")) == 0
  tab.visit("/#potluck-4321")
  expect tab.texts(css(".best")) == ["Your best: 5 openings"]
  expect tab.count(css(".best .earned")) == 2
  make_move(tab, "spaghetti, middle shelf")
  make_move(tab, "macaroni, bottom shelf")
  make_move(tab, "pasta, bottom shelf")
  expect tab.texts(css(".best")) == ["Your best: 3 openings"]
  tab.visit("/#night-1")
  expect tab.count(css(".best")) == 0
}
