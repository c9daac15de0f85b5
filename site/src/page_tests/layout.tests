// What's in view in each size of window. These tests need layout, so they run in Chromium.
import test_tabs { BrowserTab, css, open_tab, wait }
import ../evenings { Evening }
import ../rules/nights { all_nights }
import ./helpers/games { toggle_the_omelet }
import ./helpers/kept { store_diary }
import ./helpers/player { make_move, open_kitchen, take_apart }
import ./helpers/screen { log_shown, says_hint_used, shelf, stars_awarded }

with test_tabs

fn is_in_view(tab: BrowserTab, target: Str, width: Int, height: Int) -> Bool {
  tab.bounding_boxes(target)
    .all(box => 0.0 <= box.x <= F64(width) - box.width and 0.0 <= box.y <= F64(height) - box.height)
}

test "a small phone, or one on its side, shows the dinner, the shelves and the buttons together" {
  set_time_limit(120s)
  (width, height) = each((844, 390), (375, 553))
  tab = open_kitchen(each("/#night-1", "/#night-21"))
  tab.resize(width, height)
  expect is_in_view(tab, css(".course, .thing, .controls button"), width, height)
}

test "the next dinner opens at the top of the page" {
  set_time_limit(120s)
  tab = open_kitchen("/#night-1")
  tab.resize(375, 400)
  top = tab.bounding_box(css(".masthead"))
  make_move(tab, "pancake, top shelf")
  button = each("Next dinner", "On to tomorrow")
  if button == "Next dinner" {
    tab.press("escape")
    tab.scroll_by(css(".controls"), 0.0, 5000.0)
    wait(1s)
  }

  expect tab.bounding_box(css(".masthead")).y < 0.0
  tab.click(button)
  expect tab.is_visible("Tuesday, week 1") and tab.bounding_box(css(".masthead")) == top
}

// These are phones upright and on their sides, tablets, and short windows on a laptop.
const windows: List<(Int, Int)> = [
  (375, 553), (360, 640), (390, 664), (600, 700), (568, 320), (667, 375), (844, 390), (932, 430),
  (768, 700), (768, 1024), (1024, 600), (1024, 768), (1280, 450), (1280, 600),
]

fn expect_the_game_in_view(tab: BrowserTab, width: Int, height: Int) {
  expect is_in_view(tab, css(".request, .fridge, .controls button"), width, height)
  expect not tab.overflows_horizontally(css("html, .order, .controls"))
  parts =
    tab.bounding_boxes(css(".masthead, .order, .fridge, .controls, .commentary, .cookbook, .log"))
  for at, part in parts { expect not parts[..at].any(other => other.overlaps(part)) }
}

test "every evening's dinner, fridge and buttons are in view together, with nothing over them" {
  set_time_limit(5m)
  number = each(1..=all_nights.size + 1)
  tab = open_kitchen(if number <= all_nights.size { "/#night-{number}" } else { "/#potluck-4321" })

  // A best result makes the potluck's note taller.
  store_diary(tab, `{"fewest_openings":{"potluck-4321":12}}`)
  expect tab.count(css(".best")) == if number <= all_nights.size { 0 } else { 1 }
  for (width, height) in windows {
    tab.resize(width, height)
    expect_the_game_in_view(tab, width, height)
  }
}

fn expect_the_advice_in_view(tab: BrowserTab, width: Int, height: Int) {
  expect_the_game_in_view(tab, width, height)
  expect tab.count(css(".advice button")) == 1 and tab.count(css(".controls button")) == 5
  expect is_in_view(tab, css(".advice, .advice button"), width, height)
  advice = tab.bounding_box(css(".advice"))
  expect not tab.bounding_boxes(css(".course, .fridge")).any(food => food.overlaps(advice))
}

const phones: List<(Int, Int)> = [(375, 553), (844, 390), (390, 800)]

test "on a phone, a notice is in view with its button, and neither covers nor moves the food" {
  set_time_limit(120s)
  (width, height) = each(phones)
  (night, dish) = each((3, "bread, top shelf"), (16, "shake, top shelf"))
  tab = open_kitchen("/#night-{night}")
  tab.resize(width, height)
  fridge = tab.bounding_box(css(".fridge"))
  make_move(tab, dish)
  expect_the_advice_in_view(tab, width, height)
  expect tab.bounding_box(css(".fridge")) == fridge
  tab.click("Go back 1 opening")
  expect tab.count(css(".advice")) == 0
}

test "on a phone, “Hint used” is in view for as long as that try lasts, and moves nothing" {
  set_time_limit(120s)
  (width, height) = each((375, 553), (844, 390))
  tab = open_kitchen("/#night-1")
  tab.resize(width, height)
  parts = css(".fridge, .controls button")
  places = tab.bounding_boxes(parts)
  for step in ["hint", "reload", "leave", "return", "restart"] {
    match step {
      "hint" => tab.click("Hint")
      "reload" => tab.reload()
      "leave" => tab.visit("/#night-2")
      "return" => tab.visit("/#night-1")
      else => tab.click("Restart")
    }

    wait(1s)
    expect says_hint_used(tab) == (step is "hint" | "reload" | "return")
    if says_hint_used(tab) { expect is_in_view(tab, css(".hint-used"), width, height) }
    if step != "leave" { expect tab.bounding_boxes(parts) == places }
  }

  make_move(tab, "pancake, top shelf")
  expect stars_awarded(tab) == 3
}

test "in any window, “Hint used” is in view, covers nothing and moves nothing" {
  set_time_limit(120s)
  tab = open_kitchen("/#night-21")

  // This makes the count of openings as wide as it gets.
  toggle_the_omelet(tab, 100)
  hinted = open_tab("/#night-21")
  hinted.click("Hint")
  hinted.reload()
  for (width, height) in windows + phones {
    for it in [tab, hinted] { it.resize(width, height) }
    expect says_hint_used(hinted) and not says_hint_used(tab)
    expect is_in_view(hinted, css(".hint-used"), width, height)
    parts = css(".fridge, .thing, .tag, .course, .gauge, .controls button")
    expect hinted.bounding_boxes(parts) == tab.bounding_boxes(parts)
    sign = hinted.bounding_box(css(".hint-used"))
    expect not hinted.bounding_boxes(css(".thing, .tag, .course, .gauge"))
      .any(part => part.overlaps(sign))
  }
}

test "a notice or a hint comes into view on a page that's scrolled down to the log" {
  set_time_limit(120s)
  tab = open_kitchen("/#night-3")
  tab.resize(375, 553)
  make_move(tab, "bread, top shelf")
  for keys in ["h", "z h", "y"] {
    tab.scroll_by(css(".controls"), 0.0, 200.0)
    wait(1s)
    expect tab.bounding_box(css(".order")).y < 0.0
    for key in keys.words() { tab.press(key) }
    wait(1s)
    expect tab.count(css(".advice")) == 1 and is_in_view(tab, css(".advice, .fridge"), 375, 553)
  }
}

test "the longest hint, beside the largest dinner, is in view with its button" {
  set_time_limit(120s)
  tab = open_kitchen("/#night-21")
  toggle_the_omelet(tab, 100)
  tab.click("Hint")
  for (width, height) in windows + phones {
    tab.resize(width, height)
    expect_the_advice_in_view(tab, width, height)
  }
}

test "“Recipes” is shown right up to where the cookbook gets a place beside the fridge" {
  set_time_limit(120s)
  tab = open_kitchen("/#night-21")
  for (width, height) in [(751, 900), (1071, 719), (1280, 575)] {
    tab.resize(width, height)
    expect tab.is_visible("Recipes")
  }

  for (width, height) in [(752, 900), (1071, 720), (1072, 576)] {
    tab.resize(width, height)
    expect not tab.is_visible("Recipes")
  }
}

test "on a phone, one tap shows every recipe, and another returns to the pick and the log" {
  set_time_limit(120s)
  (width, height) = each(phones)
  tab = open_kitchen("/#night-3")
  tab.resize(width, height)
  make_move(tab, "bread, top shelf")
  tab.click("Go back 1 opening")
  take_apart(tab, "soup, middle shelf")
  recipes = tab.texts(css(".recipe"))
  expect is_in_view(tab, "Recipes", width, height)
  tab.click("Recipes")
  expect tab.texts(css("dialog .recipe")) == recipes
  tab.click("Close")
  expect shelf(tab, "middle shelf") == "pickles pickles tomato milk flour"
  expect log_shown(tab) == "[Start] (bread✗)" and tab.count(css(".piece")) == 2
  expect_the_game_in_view(tab, width, height)

  tab.visit("/#night-21")
  tab.click("Recipes")
  wait(1s)
  expect tab.count(css("dialog .recipe")) == 12
  expect is_in_view(tab, css("dialog .recipe, dialog button"), width, height)
}

type Way = address | back | forward | meal_plan

test "however the player gets to another evening, it opens at the top of the page" {
  set_time_limit(120s)
  way = each(Way.all)
  tab = open_kitchen("/#night-2")
  tab.resize(375, 400)
  top = tab.bounding_box(css(".masthead"))

  // Each evening is left scrolled down, which a browser would remember.
  for step in 0..3 {
    tab.scroll_by(css(".controls"), 0.0, 5000.0)
    wait(1s)
    expect tab.bounding_box(css(".masthead")).y < 0.0
    was = tab.address()
    match (way, step) {
      (:back, 2) | (:forward, 1) => tab.back()
      (:forward, 2) => tab.forward()
      (:meal_plan, _) => {
        tab.click("Meal plan")
        tab.click(css(".day[aria-label^='{Evening.planned(19 + step).caption()}']"))
      }
      else => tab.visit("/#night-{3 + step}")
    }

    wait(1s)
    expect tab.address() != was and tab.bounding_box(css(".masthead")) == top
  }
}

test "dinner can be made on a phone, with the sound on" {
  set_time_limit(120s)
  tab = open_tab("/")
  tab.resize(360, 740)
  make_move(tab, "pancake, top shelf")
  tab.click("On to tomorrow")
  tab.visit("/#night-21")
  expect not tab.overflows_horizontally(css("html"))
  button = tab.bounding_box("Shut the door")
  expect button.x + button.width <= 360.0 and button.y + button.height <= 740.0
}

// These are a small phone, a larger one on its side, and a window with no room for the buttons.
test "picking a dish leaves the page where it is, so that the player sees it come apart" {
  set_time_limit(120s)
  tab = open_kitchen("/")
  (width, height) = each((375, 553), (844, 390), (375, 400))
  tab.resize(width, height)
  tab.hover("pancake, top shelf")
  parts = tab.bounding_boxes(css(".masthead, .fridge"))
  take_apart(tab, "pancake, top shelf")
  expect tab.bounding_boxes(css(".masthead, .fridge")) == parts
  expect tab.is_focused("Shut the door")
}
