// Plays on the page at random, and after each step compares what it shows with the plain fridge. No
// claim covers the views, so this is what ties them to the rules.
import random { Rng }
import test_tabs { BrowserTab, css, wait }
import ../evenings { Evening }
import ../rules/food { Food }
import ../rules/plain { Model, raw }
import ../staging { Cue }
import ./helpers/player { open_kitchen, take_apart }
import ./helpers/screen { drawn_on, expect_the_counts, shelf_names, style_number }

with test_tabs

fn once_shut(take model: Model) -> Model {
  model.shut_door()
  model
}

// The shelves hold what the model's do, and each ring is around just the things that will be one
// dish.
fn check_shelves(tab: BrowserTab, model: Model) {
  var rings = List<(Int, Int, Int, Text)>()
  for level, name in shelf_names {
    drawn = drawn_on(tab, name)
    expect drawn.map(it => it.name) == model.foods()[level].map(food => "{food.label}")
    var from = 0
    for thing in once_shut(model).shelves[level] {
      if thing.width > 1 {
        rings.push((drawn[from].x, drawn[from].y, 96 * thing.width, thing.food.label))
      }

      from += thing.width
    }
  }

  var shown = List<(Int, Int, Int, Text)>()
  for at, dish in tab.texts(css(".bracket b")) {
    style = tab.attribute(css(":nth-child({at + 1} of .bracket)"), "style")
    shown.push(
      (style_number(style, "--x"), style_number(style, "--y"), style_number(style, "--width"), dish)
    )
  }

  expect shown.sorted() == rings.sorted()
}

// A screen reader and Tab get each row from the left, from the top shelf down to the drawer.
fn check_reading_order(tab: BrowserTab, model: Model) {
  var labels = List<Text>()
  for level, name in shelf_names {
    labels += model.foods()[level].map(food => "{food.label}, {name}")
  }

  labels += model.drawer.reversed().map(food => "{food.label}, drawer")
  things = List.filled_by(tab.count(css(".thing")), at => css(".thing:nth-of-type({at + 1})"))
  expect things.map(thing => tab.name_of(thing)) == labels
}

// The page offers to uncook these dishes and nothing else, by its look, a tag, a tooltip or Tab.
fn check_offers(tab: BrowserTab, dishes: [Food]) {
  for offer in [".dish", "[data-tip]", "[tabindex='0']"] {
    expect tab.count(css(".thing{offer}")) == dishes.size
  }

  expect tab.count(css(".thing:not(.dish) .tag")) == 0
  for dish in dishes {
    tip = "Uncook into {dish.recipe.map(part => part.label).join(" + ")}"
    offered = css(".dish[tabindex='0'][data-tip='{tip}'][aria-label^='{dish.label},']")
    expect tab.count(offered) == dishes.count(it => it == dish)
  }
}

// Nothing can be picked through the door, at any beat of the cooking.
fn watch_the_cooking(tab: BrowserTab) {
  tab.click("Shut the door")
  expect tab.count(css(".shut")) == 1
  while tab.count(css(".shut")) == 1 {
    check_offers(tab, [])
    wait(Cue.melt.length)  // That's the shortest beat.
  }

  wait(2s)
}

fn check_commentary(tab: BrowserTab, model: Model, has_picked: Bool) {
  var steps = List<Text>(), reasons = List<Text>()
  for event in once_shut(model).events {
    steps.push("{event.parts.map(part => part.label).join(" + ")} → {event.dish.label}")
    for rival in event.rivals {
      is_tie = rival.recipe.size == event.dish.recipe.size
      reasons.push(
        "It beats {rival.label} by being {if is_tie { "further left" } else { "longer" }}."
      )
    }
  }

  if steps.is_empty() and has_picked { steps.push("Nothing will cook.") }
  expect tab.texts(css(".step")) == steps
  expect tab.texts(css(".reason")).sorted() == reasons.sorted()
}

// The cookbook and its counts have to be right for the ingredients that the night began with.
fn check_cookbook(tab: BrowserTab, basics: [Food]) {
  expect_the_counts(tab, basics)
  dishes = Food.all.filter(dish => dish.recipe.size > 0 and can_take(raw([dish]), basics))
  expect tab.texts(css(".recipe b")) == dishes.map(dish => "{dish.label}")
}

fn can_take(needed: [Food], take basics: List<Food>) -> Bool {
  for food in needed { _ = basics.remove(basics.find(food) else return false) }
  true
}

// Recipes seldom compete by chance, so this favors the dishes that make them.
fn dish_to_pick(model: Model, edit rng: Rng) -> (Int, Int)? {
  var tickets = List<(Int, Int)>()
  for level, row in model.foods() {
    for at, food in row {
      if food.recipe.is_empty() { continue }
      var open = copy model
      open.uncook(level, at)
      rivals = once_shut(open).events.sum(event => event.rivals.size)
      tickets.grow_by(1 + 5 * rivals, (level, at))
    }
  }

  rng.choice(tickets)
}

test "after any step of any night, the page shows what the plain fridge says" {
  set_time_limit(5m)
  number = each(1..=24)
  evening = if number <= 21 { Evening.planned(number) } else { Evening.potluck(number) }
  night = evening.night()
  tab = open_kitchen("/#{evening.fragment()}")

  // The last of `openings` is the fridge as this opening found it.
  var rng = random.new(number), model = Model(night.shelves), has_picked = false
  var openings: List<Model> = [model]
  for _ in 0..10 {
    if rng.below(5) == 0 and (has_picked or openings.size > 1) {
      tab.click("Undo")
      if not has_picked { _ = openings.pop() }
      (model, has_picked) = (openings[openings.size - 1], false)
    } else if has_picked or (rng.below(3) == 0 and once_shut(model).events.size > 0) {
      watch_the_cooking(tab)
      (model, has_picked) = (once_shut(model), false)
      openings.push(model)
    } else if dish_to_pick(model, edit rng) is some((level, at)) {
      take_apart(tab, drawn_on(tab, shelf_names[level])[at].target)
      model.uncook(level, at)
      has_picked = true
    }

    // This has to change nothing.
    for thing in drawn_on(tab, "drawer") { tab.fire_event(thing.target, "click") }
    check_reading_order(tab, model)
    check_cookbook(tab, night.shelves.flat_map(row => raw(row)))
    ready = night.dinner.filter(dish => model.foods().any(row => row.has(dish)))
    expect tab.texts(css(".course.ready")) == ready.map(dish => "{dish.label}")
    if ready == night.dinner and not has_picked {
      expect tab.has_text(css(".verdict"), "Nobody could") == (openings.size - 1 == night.par)
      check_offers(tab, [])
      return
    }

    expect tab.texts(css(".gauge")) == ["Opening {openings.size}", "Par {night.par}"]
    check_shelves(tab, model)
    check_offers(tab, model.dishes_to_pick())
    check_commentary(tab, model, has_picked)
  }
}
