// Leaves half-played evenings, and comes back to them.
import test_tabs { BrowserTab, css, open_tab, wait }
import ./player { make_move, open_kitchen, shelf, take_apart }

with test_tabs

fn opening(tab: BrowserTab) -> Text { tab.texts(css("#opening b")).join("") }

fn two_moves_into_the_feast() -> BrowserTab {
  tab = open_kitchen("/#night-21")
  make_move(tab, "pizza, bottom shelf")
  make_move(tab, "macaroni, bottom shelf")
  tab
}

fn expect_the_feast_at(tab: BrowserTab, number: Int) {
  (bottom, drawer) = match number {
    1 => ("pasta pizza macaroni berry", "")
    2 => ("spaghetti flour cheese macaroni", "berry")
    else => ("spaghetti flour macaroni", "berry cheese")
  }

  expect opening(tab) == "{number}" and shelf(tab, "top shelf") == "omelet cheese cake milk"
  expect shelf(tab, "bottom shelf") == bottom and shelf(tab, "drawer") == drawer
}

test "a reload keeps the finished openings, and Undo goes back through them" {
  tab = two_moves_into_the_feast()
  take_apart(tab, "cake, top shelf")
  tab.reload()
  expect_the_feast_at(tab, 3)
  tab.click("Undo")
  expect_the_feast_at(tab, 2)
  tab.reload()
  expect_the_feast_at(tab, 2)
  tab.click("Undo")
  expect_the_feast_at(tab, 1)
  expect tab.is_disabled("Undo")
}

test "Undo brings back the openings that Restart cleared, until the evening is left" {
  tab = two_moves_into_the_feast()
  tab.press("r")
  expect_the_feast_at(tab, 1)
  expect tab.is_enabled("Undo")
  if each(false, true) {
    tab.reload()
    expect_the_feast_at(tab, 1)
    return
  }

  tab.press("z")
  expect_the_feast_at(tab, 3)
  tab.press("z")
  expect_the_feast_at(tab, 2)
}

test "an opening is kept as the door shuts, and still counts against the stars" {
  first = open_kitchen("/#night-2")
  take_apart(first, "soup, middle shelf")
  first.click("Shut the door")
  wait(100ms)
  first.close()

  tab = open_tab("/#night-2")
  expect opening(tab) == "2" and shelf(tab, "middle shelf") == "tomato milk pickles milk"
  make_move(tab, "salad, top shelf")
  expect tab.is_visible("2 openings. It can be done in 1.")
  expect tab.count(css(".award .earned")) == 2
  tab.reload()
  expect opening(tab) == "1" and shelf(tab, "middle shelf") == "soup pickles milk"
  tab.click("Meal plan")
  expect tab.count(css(".day[aria-current=true] .earned")) == 2
}

test "a potluck and a planned night are each kept, until they're served" {
  tab = open_kitchen("/#potluck-4321")
  make_move(tab, "spaghetti, middle shelf")
  tab.click("Meal plan")
  tab.click("Sunday, week 3: The Sunday feast, 0 stars")
  make_move(tab, "pizza, bottom shelf")
  tab.back()
  expect opening(tab) == "2" and shelf(tab, "middle shelf") == "berry pasta salad mustard"
  make_move(tab, "macaroni, bottom shelf")
  make_move(tab, "pasta, bottom shelf")
  expect tab.is_visible("Dinner is served!")
  tab.reload()
  expect opening(tab) == "1" and shelf(tab, "middle shelf") == "berry spaghetti cheese mustard"
  tab.visit("/#night-21")
  expect_the_feast_at(tab, 2)
}
