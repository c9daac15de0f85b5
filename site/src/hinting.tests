// What a hint costs, and what doesn't pay for it.
import test_tabs { BrowserTab, css, open_tab }
import ./page_tests/helpers/games { at_par, make_the_pancake, with_a_hint }
import ./page_tests/helpers/kept { kept_log, store_diary, store_log }
import ./page_tests/helpers/player {
  expect_a_hint, expect_in_the_meal_plan, leave_and_return, make_move, open_kitchen,
}
import ./page_tests/helpers/screen { expect_served, log_shown, says_hint_used }

with test_tabs

test "three stars from when hints were free outlast a dinner with a hint" {
  tab = open_kitchen("/#night-3")
  store_diary(tab, `{"fewest_openings":{"night-1":1,"night-3":2}}`)
  tab.click("Hint")
  make_the_pancake(tab)
  expect_served(tab, 2, with_a_hint)
  tab.reload()
  expect_in_the_meal_plan(tab, 3, "6 of 63 stars")
}

test "a longer dinner without a hint doesn't lend its clean slate to a shorter one with" {
  tab = open_kitchen("/#night-2")
  first = each(false, true)
  for is_hinted in [first, not first] {
    if is_hinted { tab.click("Hint") } else { make_move(tab, "soup, middle shelf") }
    make_move(tab, "salad, top shelf")
    tab.click("Cook it again")
  }

  expect_in_the_meal_plan(tab, 2, "2 of 63 stars")
}

test "a potluck's note shows two stars and the true openings for a dinner with a hint" {
  set_time_limit(120s)
  tab = open_kitchen("/#potluck-4321")
  if each(false, true) { store_diary(tab, `{"fewest_openings":{"potluck-4321":4}}`) }

  make_move(tab, "spaghetti, middle shelf")
  make_move(tab, "macaroni, bottom shelf")
  expect_a_hint(tab, "pasta", "3 openings in all, for two stars")
  make_move(tab, css(".hinted"))
  expect_served(tab, 2, "3 openings, with a hint. Cook it again without one for three stars.")
  for _ in 0..2 {
    expect tab.texts(css(".best")) == ["Your best: 3 openings"]
    expect tab.count(css(".best .earned")) == 2
    tab.reload()
  }
}

test "a hint still counts on a return, even if the log has only Start" {
  tab = open_kitchen("/#night-3")
  tab.click("Hint")
  has_moved = each(false, true)
  if has_moved { make_move(tab, "soup, middle shelf") }
  leave_and_return(tab)
  expect tab.is_enabled("Restart")
  if not has_moved { make_move(tab, "soup, middle shelf") }
  make_move(tab, "pasta, top shelf")
  expect_served(tab, 2, with_a_hint)

  // An evening that's left served opens fresh.
  tab.reload()
  make_the_pancake(tab)
  expect_served(tab, 3, at_par)
}

// Players' browsers have this text, so it has to go on meaning the same.
test "a hint is kept at once, and so are the Restart that wipes it out and the Undo of that" {
  tab = open_kitchen("/#night-3")
  tab.click("Hint")
  expect kept_log(tab, "night-3") == `{"moves":[],"later":[],"is_hinted":true}`
  tab.click("Restart")
  expect kept_log(tab, "night-3") is none

  make_move(tab, "soup, middle shelf")
  for key in ["h", "r", "z"] { tab.press(key) }
  expect kept_log(tab, "night-3")
    == `{"moves":[{"uncook":{"level":1,"at":2}}],"later":[],"is_hinted":true}`
}

test "a hint in an idle tab erases none of another tab's moves, and a reload doesn't shed it" {
  idle = open_kitchen("/#night-3")
  make_move(open_tab("/#night-3"), "soup, middle shelf")
  idle.click("Hint")
  idle.reload()
  expect log_shown(idle) == "Start [soup]"
  make_move(idle, "pasta, top shelf")
  expect_served(idle, 2, with_a_hint)
}

test "a night whose log isn't legal play opens with a clean slate, and then keeps a new hint" {
  tab = open_kitchen("/#night-3")
  store_log(tab, "night-3", each(`{"moves":["just_shut"],"is_hinted":true}`, "spilled milk"))
  tab.reload()
  expect tab.is_disabled("Restart")
  tab.click("Hint")
  tab.reload()
  make_the_pancake(tab)
  expect_served(tab, 2, with_a_hint)
}

test "a hint costs the star even if the browser won't store it" {
  tab = open_kitchen("/#night-3")
  tab.set_storage_full(true)
  tab.click("Hint")
  make_the_pancake(tab)
  expect_served(tab, 2, with_a_hint)
}

// Night 1 is served, night 21 is half played, and there's no room for night 3's hint.
fn a_hint_that_cannot_be_kept() -> BrowserTab {
  tab = open_kitchen("/#night-1")
  make_move(tab, "pancake, top shelf")
  tab.visit("/#night-21")
  make_move(tab, "pizza, bottom shelf")
  tab.visit("/#night-3")
  make_move(tab, "soup, middle shelf")
  tab.set_storage_full(true)
  tab.click("Hint")
  tab
}

test "if a hint can't be kept, that evening opens fresh, and nothing else is lost" {
  set_time_limit(120s)
  tab = a_hint_that_cannot_be_kept()
  tab.reload()
  expect log_shown(tab) == "[Start]" and tab.is_disabled("Restart") and not says_hint_used(tab)
  expect_in_the_meal_plan(tab, 0, "3 of 63 stars")
  tab.visit("/#night-21")
  expect log_shown(tab) == "Start [pizza]"
}

test "if a hint can't be kept, the try on the screen plays on with its log and its hint" {
  set_time_limit(120s)
  tab = a_hint_that_cannot_be_kept()
  expect log_shown(tab) == "Start [soup]" and says_hint_used(tab)
  make_move(tab, "pasta, top shelf")
  expect_served(tab, 2, with_a_hint)
}

test "once there's room, the next hint is kept with the whole try, and not in place of it" {
  set_time_limit(120s)
  tab = a_hint_that_cannot_be_kept()
  tab.set_storage_full(false)
  tab.click("Hint")
  tab.reload()
  expect log_shown(tab) == "Start [soup]"
  make_move(tab, "pasta, top shelf")
  expect_served(tab, 2, with_a_hint)
}

test "a hint that was kept stays kept, when a later move can't be" {
  tab = open_kitchen("/#night-3")
  tab.click("Hint")
  tab.set_storage_full(true)
  make_move(tab, "soup, middle shelf")
  tab.reload()
  make_the_pancake(tab)
  expect_served(tab, 2, with_a_hint)
}

test "a move that can't be kept doesn't leave another tab's log to come back to without the hint" {
  tab = open_kitchen("/#night-3")
  tab.click("Hint")
  other = open_tab("/#night-3")
  other.click("Restart")
  make_move(other, "soup, middle shelf")
  tab.set_storage_full(true)
  make_move(tab, "soup, middle shelf")
  tab.reload()
  expect log_shown(tab) == "[Start]" and tab.is_disabled("Restart")
}
