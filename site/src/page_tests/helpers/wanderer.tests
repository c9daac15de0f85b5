// A player who takes random steps, and keeps a version of the log that shares nothing with the
// game's. The page has to show what the plain fridge makes of the openings that should be left.
import random { Rng }
import test_tabs { BrowserTab, css }
import ../../evenings { Evening }
import ../../rules/food { Food }
import ../../rules/fridge { Fridge }
import ../../rules/plain { Model, raw }
import ../../rules/solver { solve }
import ./player { choose_entry }
import ./screen {
  drawn_on, expect_the_counts, log_shown, opening, read_aloud, says_hint_used, shelf, shelf_names,
}

// The fridge at the start of an evening or after an opening, and where a dish came apart for it.
pub data Entry { model: Model, spot: (Int, Int)? = none, is_dead_end: Bool = false }

pub data Trail { entries: List<Entry>, place: Int = 0, is_hinted: Bool = false }

// `restarted` has the trail as it was before a Restart that Undo can still reverse.
pub data Visit {
  tab: BrowserTab,
  number: Int,
  trail: Trail,
  restarted: Trail? = none,
  picked: Entry? = none,
}

// What the browser should have for each night.
pub data Memory { trails: Map<Int, Trail> = Map(), stars: Map<Int, Int> = Map() }

pub fn Memory.visit(self, tab: BrowserTab, number: Int) -> Visit {
  start = Entry { model: Model(Evening.planned(number).night().shelves) }
  Visit { tab, number, trail: @trails.get(number) else Trail { entries: [start] } }
}

fn Visit.as_opened(self) -> Model { @trail.entries[@trail.place].model }

pub fn Visit.is_served(self) -> Bool {
  Evening.planned(@number).night().dinner.all(dish => @as_opened().foods().any(it => it.has(dish)))
}

pub fn Visit.stars(self) -> Int {
  stars = match @trail.place - Evening.planned(@number).night().par {
    0 => 3
    1 | 2 => 2
    else => 1
  }

  if @trail.is_hinted { min(stars, 2) } else { stars }
}

fn Visit.go_on_to(edit self, trail: Trail, edit memory: Memory) {
  @trail = trail
  memory.trails[@number] = trail
  if @is_served() {
    _ = memory.trails.swap_remove(@number)
    memory.stars[@number] = max(@stars(), memory.stars.get(@number) else 0)
  }
}

fn Visit.move_to(edit self, place: Int, edit memory: Memory) {
  @picked = none
  if place != @trail.place { @go_on_to(Trail { ..@trail, place }, edit memory) }
}

fn Visit.pick(edit self, edit rng: Rng) {
  if @picked is not none or @is_served() { return }
  var model = @as_opened(), spots = List<(Int, Int)>()
  for level, row in model.foods() {
    for at, food in row {
      if food.recipe.size > 0 { spots.push((level, at)) }
    }
  }

  (level, at) = rng.choice(spots) else return
  @tab.click(drawn_on(@tab, shelf_names[level])[at].target)
  model.uncook(level, at)
  @picked = Entry { model, spot: (level, at) }
}

fn Visit.shut_door(edit self, edit memory: Memory) {
  var entry = @picked else Entry { model: @as_opened() }
  entry.model.shut_door()
  @tab.press("s")
  if @is_served() or (@picked is none and entry.model.events.is_empty()) { return }
  @restarted = none
  entry.is_dead_end =
    solve(Fridge(entry.model.foods()), Evening.planned(@number).night().dinner) is none
  place = @trail.place + 1
  is_next = @trail.entries.get(place) is some(next) and next.spot == entry.spot
  if not is_next { @trail.entries = @trail.entries[..place] + [entry] }
  @move_to(place, edit memory)
}

fn Visit.undo(edit self, edit memory: Memory) {
  @tab.press("z")
  if @picked.take() is not none { return }
  if @trail.place > 0 { return @move_to(@trail.place - 1, edit memory) }
  var trail = @restarted.take() else return
  if @trail.is_hinted { trail.is_hinted = true }
  if trail != @trail { @go_on_to(trail, edit memory) }
}

fn Visit.redo(edit self, edit memory: Memory) {
  @tab.press("y")
  if @trail.place + 1 < @trail.entries.size { @move_to(@trail.place + 1, edit memory) }
}

fn Visit.choose(edit self, place: Int, edit memory: Memory) {
  choose_entry(@tab, place)
  @move_to(place, edit memory)
}

fn Visit.ask_for_hint(edit self, edit memory: Memory) {
  @tab.press("h")
  @picked = none
  if @is_served() or @trail.entries[@trail.place].is_dead_end { return }
  @trail.is_hinted = true
  memory.trails[@number] = Trail { ..memory.visit(@tab, @number).trail, is_hinted: true }
}

fn Visit.restart(edit self, edit memory: Memory) {
  @tab.press("r")
  @picked = none
  has_entries = @trail.entries.size > 1
  if not has_entries and not @trail.is_hinted { return }
  if has_entries and not @is_served() { @restarted = @trail }
  @go_on_to(Trail { entries: @trail.entries[..1] }, edit memory)
}

pub fn Visit.take_any_step(edit self, edit rng: Rng, edit memory: Memory) {
  match rng.below(23) {
    0 => @pick(edit rng)
    1 => @shut_door(edit memory)
    2 | 3 | 4 => @undo(edit memory)
    5 | 6 => @restart(edit memory)
    7 | 8 => @redo(edit memory)
    9 | 10 => @choose(rng.below(@trail.entries.size), edit memory)
    11 | 12 | 13 => @ask_for_hint(edit memory)
    else => {
      @pick(edit rng)
      @shut_door(edit memory)
    }
  }
}

fn names(foods: [Food]) -> Text { foods.map(food => food.label).join(" ") }

fn Trail.sketch(self) -> Text {
  var words = List<Text>()
  for place, entry in @entries {
    var word: Text = if place == 0 { "Start" } else { "door" }
    if entry.spot is some((level, at)) { word = @entries[place - 1].model.foods()[level][at].label }
    if entry.is_dead_end { word += "✗" }
    words.push(
      if place < @place { word } else if place == @place { "[{word}]" } else { "({word})" }
    )
  }

  words.join(" ")
}

pub fn Visit.check(self) {
  expect log_shown(@tab) == @trail.sketch()
  dead_ends = @trail.entries[..@trail.place + 1].count(entry => entry.is_dead_end)
  offer = "Go back {dead_ends.with_noun("opening", "openings")}"
  expect @tab.texts(css(".notice button")) == if dead_ends > 0 { [offer] } else { List<Text>() }
  expect says_hint_used(@tab) == @trail.is_hinted
  expect @trail.is_hinted or @tab.count(css(".advice:not(.notice)")) == 0
  model = @picked?.model else @as_opened()
  for level, name in shelf_names { expect read_aloud(@tab, name) == names(model.foods()[level]) }

  expect shelf(@tab, "drawer") == names(model.drawer.reversed())

  expect_the_counts(@tab, @trail.entries[0].model.foods().flat_map(row => raw(row)))
  expect opening(@tab) == "{@trail.place + if @is_served() { 0 } else { 1 }}"
  expect @tab.is_enabled("Undo")
    == (@picked is not none or @trail.place > 0 or @restarted is not none)
  expect @tab.is_enabled("Redo") == (@trail.place + 1 < @trail.entries.size)
  expect @tab.is_enabled("Restart")
    == (@picked is not none or @trail.entries.size > 1 or @trail.is_hinted)
}
