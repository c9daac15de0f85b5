// Which evening an address opens, and going from one to another.
import test_tabs { BrowserTab, css, open_blank_tab, open_tab, wait }
import ./helpers/kept { store_diary }
import ./helpers/player { follow_hints, open_kitchen, take_apart }
import ./helpers/screen { shelf, stars_awarded }

with test_tabs

fn with_all_nights_served(but: Int? = none) -> BrowserTab {
  tab = open_blank_tab()
  results = List.filled_by(21, at => at + 1).filter(n => n != but).map(n => "\"night-{n}\":9")
  store_diary(tab, "\{\"fewest_openings\":\{{results.join(",")}}}")
  tab
}

test "once every night is served, an address that names no evening opens a potluck" {
  set_time_limit(120s)
  tab = with_all_nights_served()
  tab.visit(each("/", "/#night-99"))
  number = tab.address().strip_prefix("/#potluck-") else panic("it isn't a potluck")
  expect tab.is_visible("Potluck no. {number}")
  tab.reload()
  expect tab.is_visible("Potluck no. {number}")
  tab.visit("/#night-1")
  expect tab.is_visible("Monday, week 1")
}

test "until then, it opens the first night that's left" {
  tab = with_all_nights_served(but: 9)
  tab.visit("/")
  expect tab.address() == "/#night-9" and tab.is_visible("Whose birthday?")
  tab.visit("/#night-1")
  tab.visit("/#night-99")
  expect tab.address() == "/#night-9" and tab.is_visible("Whose birthday?")
}

test "a potluck's address gives a friend the same fridge, and leads on to another potluck" {
  tab = open_kitchen("/")
  tab.click("Meal plan")
  tab.click("Potluck")
  friend = open_tab(tab.address(), browser: "phone")
  friend.click("Sound")
  expect tab.address().starts_with("/#potluck-") and friend.screen() == tab.screen()
  par = tab.texts(css("#par b"))[0].to_int() else panic("the par isn't a number")
  follow_hints(tab, par, "{par} openings in all, for two stars")
  expect stars_awarded(tab) == 2 and tab.has_text(css(".verdict"), "with a hint")
  tab.click("On to tomorrow")
  expect tab.address().starts_with("/#potluck-") and tab.address() != friend.address()
}

// rules/potluck.tests pins more of them, but only a page test runs the JavaScript that players get.
test "a potluck's address shows what it always has" {
  tab = open_kitchen("/#potluck-4321")
  expect tab.is_visible("Potluck no. 4321") and tab.texts(css("#par")) == ["Par 3"]
  expect tab.texts(css(".course")) == ["pancake", "pasta"]
  expect shelf(tab, "top shelf") == "milk cheese pickles sandwich milk"
  expect shelf(tab, "middle shelf") == "berry spaghetti cheese mustard"
  expect shelf(tab, "bottom shelf") == "soup macaroni omelet"
}

test "the last potluck is no. 99999, and a number outside the range names no evening" {
  set_time_limit(120s)
  tab = open_kitchen("/#potluck-99999")
  expect tab.texts(css(".course")) == ["pizza", "macaroni"] and tab.texts(css("#par")) == ["Par 4"]
  other = open_tab(each("/#potluck-0", "/#potluck-100000"))
  expect other.address() == "/#night-1" and other.is_visible("Monday, week 1")
}

test "going to another night in the middle of a move leaves nothing of it behind" {
  tab = open_kitchen("/#night-1")
  take_apart(tab, "pancake, top shelf")
  tab.click("Shut the door")
  tab.visit("/#night-2")
  wait(each(0s, 5s))
  expect shelf(tab, "top shelf") == "mustard salad pickles cheese berry"
  expect tab.is_disabled("Undo")
}
