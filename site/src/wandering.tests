// Two tabs of one browser play, undo, restart, reload and change evenings at random. After each
// step, the page has to show what the plain fridge makes of the openings that should be left.
import random { Rng }
import test_tabs { BrowserTab, css, open_tab, wait }
import ./evenings { Evening }
import ./player { drawn_on, open_kitchen, shelf }
import ./rules/food { Food }
import ./rules/plain { Model, raw }

with test_tabs

const shelf_names: List<Text> = ["top shelf", "middle shelf", "bottom shelf"]

// The first two are often served by chance, and the last soon has things in its drawer.
const night_numbers: List<Int> = [2, 4, 21]

// The fridge at the start of an evening, and after each finished opening.
type Trail = List<Model>

// `undoable` has the trail as it was before each step that Undo can reverse.
data Visit {
  tab: BrowserTab,
  number: Int,
  trail: Trail,
  undoable: List<Trail>,
  picked: Model? = none,
}

// What the browser should have for each night.
data Memory { trails: Map<Int, Trail> = Map(), fewest: Map<Int, Int> = Map() }

fn Memory.visit(self, tab: BrowserTab, number: Int) -> Visit {
  trail = @trails.get(number) else [Model(Evening.planned(number).night().shelves)]
  Visit { tab, number, trail, undoable: List.filled_by(trail.size - 1, at => trail[..at + 1]) }
}

fn Visit.as_opened(self) -> Model { @trail[@trail.size - 1] }

fn Visit.is_served(self) -> Bool {
  Evening.planned(@number).night().dinner.all(dish => @as_opened().foods().any(it => it.has(dish)))
}

fn Visit.go_on_to(edit self, trail: Trail, edit memory: Memory) {
  @trail = trail
  memory.trails[@number] = trail
  if @is_served() {
    _ = memory.trails.swap_remove(@number)
    memory.fewest[@number] = min(trail.size - 1, memory.fewest.get(@number) else trail.size)
  }
}

fn Visit.pick(edit self, edit rng: Rng) {
  if @picked is not none or @is_served() { return }
  var model = @as_opened(), spots = List<(Int, Int)>()
  for level, row in model.foods() {
    for at, food in row {
      if food.recipe.size > 0 { spots.push((level, at)) }
    }
  }

  (level, at) = rng.choice(spots) else return
  @tab.click(drawn_on(@tab, shelf_names[level])[at].target)
  model.uncook(level, at)
  @picked = model
}

fn Visit.shut_door(edit self, edit memory: Memory) {
  var model = @picked else @as_opened()
  model.shut_door()
  @tab.press("s")
  if @is_served() or (@picked is none and model.events.is_empty()) { return }
  @picked = none
  @undoable.push(@trail)
  @go_on_to(@trail + [model], edit memory)
}

fn Visit.undo(edit self, edit memory: Memory) {
  @tab.press("z")
  if @picked.take() is not none { return }
  if @undoable.pop() is some(trail) { @go_on_to(trail, edit memory) }
}

fn Visit.restart(edit self, edit memory: Memory) {
  @tab.press("r")
  @picked = none
  if @trail.size == 1 { return }
  if @is_served() { @undoable.clear() } else { @undoable.push(@trail) }
  @go_on_to([@trail[0]], edit memory)
}

fn names(foods: [Food]) -> Text { foods.map(food => food.label).join(" ") }

fn Visit.check(self) {
  model = @picked else @as_opened()
  for level, name in shelf_names {
    // This is far quicker than `shelf`, but the page lists the middle shelf from the right.
    shown = @tab.texts(css("[aria-label$=', {name}'] .name"))
    expect (if level == 1 { shown.reversed() } else { shown }).join(" ")
      == names(model.foods()[level])
  }

  expect shelf(@tab, "drawer") == names(model.drawer.reversed())

  basics = @trail[0].foods().flat_map(row => raw(row))
  expect @tab.texts(css(".stock li")) == Food.all
    .filter(food => basics.has(food))
    .map(food => "{basics.count(it => it == food)} {food.label}")
  expect @tab.texts(css("#opening b")) == ["{@trail.size - if @is_served() { 1 } else { 0 }}"]
  expect @tab.is_enabled("Undo") == (@picked is not none or not @undoable.is_empty())
}

fn check_stars(tab: BrowserTab, memory: Memory) {
  tab.click("Meal plan")
  for number in night_numbers {
    evening = Evening.planned(number)
    extra = memory.fewest.get(number).map(fewest => fewest - evening.night().par)
    stars = match extra {
      none => 0
      some(0) => 3
      some(1 | 2) => 2
      else => 1
    }

    expect tab.count(css(".day[aria-label^='{evening.caption()}'] .earned")) == stars
  }

  tab.click("Close")
}

test "wherever two tabs wander, no opening is lost and no star is gained or lost" {
  set_time_limit(5m)
  var rng = random.new(each(0..8)), memory = Memory {}
  var visits: List<Visit> = [
    memory.visit(open_kitchen("/#night-2"), 2),
    memory.visit(open_tab("/#night-21"), 21),
  ]

  for _ in 0..30 {
    edit visit = visits[if rng.below(4) == 0 { 1 } else { 0 }]
    match rng.below(12) {
      0 => visit.pick(edit rng)
      1 => visit.shut_door(edit memory)
      2 | 3 => visit.undo(edit memory)
      4 | 5 => visit.restart(edit memory)
      else => {
        visit.pick(edit rng)
        visit.shut_door(edit memory)
      }
    }

    // This comes in the middle of any animation.
    if rng.below(4) == 0 {
      number = night_numbers[rng.below(night_numbers.size)]
      if number == visit.number { visit.tab.reload() } else { visit.tab.visit("/#night-{number}") }
      visit = memory.visit(visit.tab, number)
      visit.check()
    }

    wait(10s)
    if visit.is_served() { visit.tab.press("escape") }
    visit.check()
    if visit.is_served() { check_stars(visit.tab, memory) }
  }

  check_stars(visits[1].tab, memory)
}
