// What happens when the browser won't store a move, a hint or a result.
import random
import test_tabs { BrowserTab, css, open_tab, wait }
import ./helpers/games { make_the_pancake, two_moves_into_the_feast, with_a_hint }
import ./helpers/kept { kept_log }
import ./helpers/player { expect_in_the_meal_plan, make_move, open_kitchen }
import ./helpers/screen { expect_served, log_shown, opening, says_hint_used, stars_awarded }
import ./helpers/wanderer { Memory }

with test_tabs

test "the game plays on if the browser won't store anything" {
  tab = open_kitchen("/#night-2")
  tab.set_storage_full(true)
  make_move(tab, "soup, middle shelf")
  tab.press("r")
  tab.press("z")
  expect opening(tab) == "2"
  make_move(tab, "salad, top shelf")
  expect stars_awarded(tab) == 2
  tab.click("On to tomorrow")
  expect tab.is_visible("Wednesday, week 1")
}

test "a move that can't be kept is lost without a warning, and a return finds what was kept" {
  tab = two_moves_into_the_feast()
  tab.set_storage_full(true)
  make_move(tab, "macaroni, bottom shelf")
  expect not tab.has_text(css("body"), "couldn't be saved")
  tab.reload()
  expect log_shown(tab) == "Start pizza [macaroni]"
}

test "a dinner is served even if its result can't be saved, and the page warns of that" {
  tab = open_kitchen("/#night-1")
  tab.set_storage_full(true)
  make_move(tab, "pancake, top shelf")
  expect_served(tab, 3, "1 opening. Nobody could do it in fewer.")
  expect tab.has_text(css("body"), "Your changes couldn't be saved on this device.")
  tab.reload()
  expect_in_the_meal_plan(tab, 0, "0 of 63 stars")
}

test "a hint costs the star even if the browser won't store it" {
  tab = open_kitchen("/#night-3")
  tab.set_storage_full(true)
  tab.click("Hint")
  make_the_pancake(tab)
  expect_served(tab, 2, with_a_hint)
}

// Night 1 is served, night 21 is half played, and there's no room for night 3's hint.
fn a_hint_that_cannot_be_kept() -> BrowserTab {
  tab = open_kitchen("/#night-1")
  make_move(tab, "pancake, top shelf")
  tab.visit("/#night-21")
  make_move(tab, "pizza, bottom shelf")
  tab.visit("/#night-3")
  make_move(tab, "soup, middle shelf")
  tab.set_storage_full(true)
  tab.click("Hint")
  tab
}

test "if a hint can't be kept, that evening opens fresh, and nothing else is lost" {
  set_time_limit(120s)
  tab = a_hint_that_cannot_be_kept()
  tab.reload()
  expect log_shown(tab) == "[Start]" and tab.is_disabled("Restart") and not says_hint_used(tab)
  expect_in_the_meal_plan(tab, 0, "3 of 63 stars")
  tab.visit("/#night-21")
  expect log_shown(tab) == "Start [pizza]"
}

test "if a hint can't be kept, the try on the screen plays on with its log and its hint" {
  set_time_limit(120s)
  tab = a_hint_that_cannot_be_kept()
  expect log_shown(tab) == "Start [soup]" and says_hint_used(tab)
  make_move(tab, "pasta, top shelf")
  expect_served(tab, 2, with_a_hint)
}

test "once there's room, the next hint is kept with the whole try, and not in place of it" {
  set_time_limit(120s)
  tab = a_hint_that_cannot_be_kept()
  tab.set_storage_full(false)
  tab.click("Hint")
  tab.reload()
  expect log_shown(tab) == "Start [soup]"
  make_move(tab, "pasta, top shelf")
  expect_served(tab, 2, with_a_hint)
}

test "once there's room, the next move keeps the whole try, with the hint that couldn't be kept" {
  set_time_limit(120s)
  tab = open_kitchen("/#night-21")
  make_move(tab, "pizza, bottom shelf")
  tab.set_storage_full(true)
  tab.click("Hint")
  tab.set_storage_full(false)
  make_move(tab, "macaroni, bottom shelf")
  tab.reload()
  expect log_shown(tab) == "Start pizza [macaroni]" and says_hint_used(tab)
  expect tab.count(css(".under-arrow, .advice")) == 0
}

test "a hint that was kept stays kept, when a later move can't be" {
  tab = open_kitchen("/#night-3")
  tab.click("Hint")
  tab.set_storage_full(true)
  make_move(tab, "soup, middle shelf")
  tab.reload()
  make_the_pancake(tab)
  expect_served(tab, 2, with_a_hint)
}

test "a move that can't be kept doesn't leave another tab's log to come back to without the hint" {
  tab = open_kitchen("/#night-3")
  tab.click("Hint")
  other = open_tab("/#night-3")
  other.click("Restart")
  make_move(other, "soup, middle shelf")
  tab.set_storage_full(true)
  make_move(tab, "soup, middle shelf")
  tab.reload()
  expect log_shown(tab) == "[Start]" and tab.is_disabled("Restart")
}

test "whenever storage is full, a try with a hint is never kept without it" {
  set_time_limit(5m)
  var rng = random.new(each(0..12)), memory = Memory {}
  var visit = memory.visit(open_kitchen("/#night-4"), 4)
  for _ in 0..12 {
    visit.tab.set_storage_full(rng.below(2) == 0)
    visit.take_any_step(edit rng, edit memory)
    wait(10s)
    if visit.is_served() { visit.tab.press("escape") }
    visit.check()
    kept = kept_log(visit.tab, "night-4") else continue
    expect kept.contains(`"is_hinted":true`) == visit.trail.is_hinted
  }
}
