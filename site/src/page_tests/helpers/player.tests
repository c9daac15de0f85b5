// What a player does with a tab.
import test_tabs { BrowserTab, css, open_tab, wait }
import ./screen { log_entry }

// The simulated browser has no audio, so a test with the sound on would move to Chromium, which is
// several times slower.
pub fn open_kitchen(address: Str) -> BrowserTab {
  tab = open_tab(address)
  tab.click("Sound")
  tab
}

pub fn take_apart(tab: BrowserTab, dish: Str) {
  tab.click(dish)
  wait(2s)
}

pub fn shut_door(tab: BrowserTab) {
  tab.click("Shut the door")
  wait(10s)
}

pub fn make_move(tab: BrowserTab, dish: Str) {
  take_apart(tab, dish)
  shut_door(tab)
}

pub fn choose_entry(tab: BrowserTab, place: Int) { tab.click(css(log_entry(place))) }

// Asks for a hint, which has to point at this dish and offer these ways back.
pub fn expect_a_hint(tab: BrowserTab, dish: Str, outcome: Str, offers: [Text] = []) {
  tab.click("Hint")
  words = "Try the {dish} under the arrow. Dinner takes {outcome}."
  expect tab.texts(css(".advice p")) == [words]
  expect tab.texts(css("[role=status] .advice p")) == [words]
  expect tab.texts(css(".under-arrow .name")) == [dish]
    and tab.texts(css(".advice button")) == offers
}

// Makes this many moves as Hint says, and each hint has to promise the same outcome.
pub fn follow_hints(tab: BrowserTab, moves: Int, outcome: Str) {
  for _ in 0..moves {
    tab.click("Hint")
    expect tab.has_text(css(".advice p"), "Dinner takes {outcome}.")
    if tab.count(css(".under-arrow")) > 0 { tab.click(css(".under-arrow")) }
    shut_door(tab)
  }
}

// Looks up this evening's stars and the total, and closes the meal plan again.
pub fn expect_in_the_meal_plan(tab: BrowserTab, stars: Int, total: Str) {
  tab.click("Meal plan")
  expect tab.count(css(".day[aria-current=true] .earned")) == stars
  expect tab.texts(css(".total")) == [total] and tab.is_visible(total)
  tab.click("Close")
}

// The test runs once for each way to come back.
pub fn leave_and_return(tab: BrowserTab) {
  if each(false, true) {
    tab.reload()
  } else {
    tab.visit("/#night-4")
    tab.back()
  }
}
