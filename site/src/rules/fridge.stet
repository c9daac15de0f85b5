// The fridge, and the two things that happen in it: a dish is taken apart, and the door shuts.
//
// The shelves zigzag like a marble run. The top one is open at its right end, the next at its left,
// and so on down to the drawer. Items rest against the wall at the other end, with no gaps.
import json { Json }
import ./cooking {
  Item, Run, amount_among, can_cook, cooked, fully_cooked, marked_pieces_never_re_form,
  parts_add_up, re_forms, uses_of, winner, winning_run, wins, with_dish,
}
import ./food { Food, amount_in }

pub const shelf_count = 3
pub const shelf_width = 5

// The top shelf is level 0.
pub type Level = Int where 0 <= it < shelf_count

// `at` counts from the left.
pub data Spot { level: Level, at: Size }
pub Spot is Json

// One dish that cooked while the door was shut.
pub data Cooking { level: Level, run: Run }

// Each shelf lists its items from left to right. The drawer lists the latest to fall first.
pub type Fridge {
  pub readonly shelves: List<List<Item>>,
  pub readonly drawer: List<Item> = [],
  next_id: Size = shelf_count * shelf_width,
}
  claim @shelves.size == shelf_count
  claim every shelf in @shelves { shelf.size <= shelf_width }
  // A new piece can't be mistaken for anything that's already on a shelf.
  claim every shelf in @shelves {
    every item in shelf { item.id < @next_id }
  }
  // No two things share an id, so a click or a hint's arrow can only mean one of them.
  claim every id: Int {
    @shelves.sum(shelf => uses_of(shelf, id)) + uses_of(@drawer, id)
      <= if id < @next_id { 1 } else { 0 }
  }

pub fn Fridge.new(foods: [List<Food>]) -> Fridge {
  require foods.size == shelf_count and foods.all(row => row.size <= shelf_width)
  claim result.shelves.map(shelf => shelf.map(item => item.food)) == foods
  claim result.has_no_marks() and result.drawer.is_empty()

  Fridge {
    shelves: List.filled_by(shelf_count, level => numbered(foods[level], level * shelf_width)),
  }
}

fn numbered(foods: [Food], first_id: Int, came_from: Food? = none) -> List<Item> {
  claim result.map(item => item.food) == foods
  claim every item in result { item.came_from == came_from }
  claim every id: Int {
    uses_of(result, id) == if first_id <= id < first_id + foods.size { 1 } else { 0 }
  }

  List.filled_by(foods.size, at => Item { id: first_id + at, food: foods[at], came_from })
}

// How many of a basic ingredient are in the fridge, including those inside dishes.
pub spec fn stock(fridge: Fridge, basic: Food) -> Int {
  fridge.shelves.sum(shelf => amount_among(shelf, basic)) + amount_among(fridge.drawer, basic)
}

pub fn tips_to_the_right(level: Int) -> Bool { level % 2 == 0 }

// Turns a shelf's order from left-to-right into wall-to-edge, or back again.
pub fn from_wall(items: [Item], level: Int) -> List<Item> {
  claim result.size == items.size
  claim every basic: Food { amount_among(result, basic) == amount_among(items, basic) }
  claim every id: Int { uses_of(result, id) == uses_of(items, id) }

  if tips_to_the_right(level) { items } else { items.reversed() }
}

// Every item, in the order that a shove travels: along each shelf, and at last into the drawer.
pub fn Fridge.items(self) -> List<Item> {
  claim every basic: Food { amount_among(result, basic) == stock(self, basic) }

  var items = List<Item>()
  for level, shelf in @shelves {
    invariant every basic: Food {
      amount_among(items, basic) == @shelves[..level].sum(row => amount_among(row, basic))
    }

    items += from_wall(shelf, level)
  }

  items + @drawer
}

pub fn Fridge.foods(self) -> List<List<Food>> {
  @shelves.map(shelf => shelf.map(item => item.food))
}

pub fn Fridge.has_dish_at(self, spot: Spot) -> Bool {
  @shelves[spot.level].get(spot.at) is some(item) and item.food.is_dish()
}

// This is true between moves.
pub fn Fridge.has_no_marks(self) -> Bool {
  @shelves.all(shelf => shelf.all(item => item.came_from is none))
}

pub proof fn an_id_names_one_spot(fridge: Fridge, first: Spot, second: Spot) {
  require fridge.has_dish_at(first) and fridge.has_dish_at(second)
  claim if fridge.shelves[first.level][first.at].id == fridge.shelves[second.level][second.at].id {
    first == second
  }

  id = fridge.shelves[first.level][first.at].id
  prove every row in fridge.shelves { uses_of(row, id) >= 0 }
}

pub proof fn a_shelved_dish_is_not_lost(fridge: Fridge, spot: Spot) {
  require fridge.has_dish_at(spot)

  spec id = fridge.shelves[spot.level][spot.at].id
  claim uses_of(fridge.drawer, id) == 0
}

pub fn Fridge.item_at(self, spot: Spot) -> Item { @shelves[spot.level][spot.at] }

pub fn Fridge.dish_spots(self) -> List<Spot> {
  claim every spot: Spot { result.has(spot) == @has_dish_at(spot) }

  var spots = List<Spot>()
  for level, shelf in @shelves {
    for at, item in shelf {
      invariant every spot: Spot {
        spots.has(spot)
          == ((spot.level < level or (spot.level == level and spot.at < at)) and @has_dish_at(spot))
      }

      if item.food.is_dish() { spots.push(Spot { level, at }) }
    }
  }

  spots
}

// No recipe has more parts than a shelf has room for.
const ids_per_spot = shelf_width

// Each spot has its own block of new ids, for the pieces of a dish that stands there.
fn id_offset(spot: Spot) -> Int { ids_per_spot * (spot.level * shelf_width + spot.at) }

// What a dish comes apart into: its parts in the cookbook's order, marked, with new ids.
pub spec fn pieces_of(dish: Food, first_id: Int) -> [Item] {
  require first_id <= Int.max_value() - ids_per_spot

  range_list(0, dish.recipe.size)
    .map(at => Item { id: first_id + at, food: dish.recipe[at], came_from: dish })
}

pub spec fn Fridge.pieces_at(self, spot: Spot) -> [Item] {
  require @has_dish_at(spot)

  pieces_of(@shelves[spot.level][spot.at].food, @next_id + id_offset(spot))
}

// When a player changes from one dish to another, the page can't take a new piece for an old one.
pub proof fn each_dish_has_its_own_pieces(fridge: Fridge, first: Spot, second: Spot) {
  require fridge.has_dish_at(first) and fridge.has_dish_at(second) and first != second
  claim every piece in fridge.pieces_at(first) {
    every other in fridge.pieces_at(second) { piece.id != other.id }
  }
}

pub spec fn with_pieces(shelves: [[Item]], spot: Spot, pieces: [Item]) -> [[Item]] {
  require shelves.size == shelf_count and spot.at < shelves[spot.level].size

  shelf = shelves[spot.level]
  shelves.with_item_at(spot.level, shelf[..spot.at] + pieces + shelf[spot.at + 1..])
}

// Where things come to rest if these shelves are too crowded, and what falls into the drawer. This
// spells out the zigzag for itself, so that a slip in `from_wall` can't change it too.
pub spec fn at_rest(crowded: [[Item]]) -> ([[Item]], [Item]) {
  require crowded.size == shelf_count

  // Each of these runs from its shelf's wall to its edge.
  top = crowded[0]
  middle = tipped(top) + crowded[1].reversed()
  bottom = tipped(middle) + crowded[2]
  ([kept(top), kept(middle).reversed(), kept(bottom)], tipped(bottom))
}

spec fn kept(line: [Item]) -> [Item] { line[..min(line.size, 5)] }
spec fn tipped(line: [Item]) -> [Item] { line[min(line.size, 5)..] }

// Whether this is what `before` becomes when the dish at a spot comes apart.
pub spec fn Fridge.is_uncooked_from(self, before: Fridge, spot: Spot) -> Bool {
  require before.has_dish_at(spot)

  (shelves, fallen) = at_rest(with_pieces(before.shelves, spot, before.pieces_at(spot)))
  @shelves == shelves and @drawer == fallen + before.drawer
}

// Runs a recipe backward. The pieces shove what's beside them toward the edge.
pub fn Fridge.uncook(edit self, spot: Spot) {
  require @has_dish_at(spot)
  claim @is_uncooked_from(old self, spot)
  claim every basic: Food { stock(self, basic) == stock(old self, basic) }

  crowded = taken_apart(@shelves[spot.level], spot.at, @next_id + id_offset(spot))
  @next_id += ids_per_spot * shelf_count * shelf_width
  var falling = List<Item>()
  spec rows = with_pieces(old @shelves, spot, (old self).pieces_at(spot))
  spec middle = tipped(rows[0]) + rows[1].reversed()
  spec bottom = tipped(middle) + rows[2]
  prove every row in rows {
    every item in row { item.id < @next_id }
  }

  for level in 0..shelf_count {
    // The shelves above have come to rest, and the others haven't been touched.
    invariant every above in 0..level { @shelves[above] == at_rest(rows).0[above] }
    invariant every below in level..shelf_count { @shelves[below] == (old @shelves)[below] }
    invariant if level == 0 { falling.is_empty() }
    invariant if level == 1 { falling == tipped(rows[0]) }
    invariant if level == 2 { falling == tipped(middle) }
    invariant if level == 3 { falling == tipped(bottom) }
    invariant every basic: Food {
      @shelves.sum(shelf => amount_among(shelf, basic)) + amount_among(falling, basic)
        == (old @shelves).sum(shelf => amount_among(shelf, basic))
    }

    invariant every id: Int {
      @shelves.sum(shelf => uses_of(shelf, id)) + uses_of(falling, id) + uses_of(@drawer, id)
        <= (old @shelves).sum(shelf => uses_of(shelf, id))
          + uses_of(@drawer, id)
          + if level > spot.level and old @next_id <= id < @next_id { 1 } else { 0 }
    }

    shelf = if level == spot.level { crowded } else { @shelves[level] }
    @shelves[level] = shoved(shelf, level, edit falling)
  }

  @drawer = falling + @drawer
}

// Wherever the shove leaves a dish's pieces, the cooking that follows never re-forms it from them.
pub proof fn pieces_stay_apart(before: Fridge, spot: Spot, after: Fridge) {
  require before.has_dish_at(spot) and after.is_uncooked_from(before, spot)

  spec dish = before.shelves[spot.level][spot.at].food
  spec ids = before.pieces_at(spot).map(piece => piece.id)
  claim every shelf in after.shelves { not re_forms(shelf, dish, ids) }

  rows = with_pieces(before.shelves, spot, before.pieces_at(spot))
  prove every row in rows {
    every item in row { item.id < before.next_id or item.came_from == dish }
  }

  prove every shelf in after.shelves { not re_forms(shelf, dish, ids) } by {
    marked_pieces_never_re_form(shelf, dish, ids)
  }
}

// The shelf with one dish replaced by its pieces, which may be more than it has room for.
fn taken_apart(shelf: [Item], at: Size, first_id: Int) -> List<Item> {
  proved require at < shelf.size and shelf[at].food.is_dish()
  proved require first_id <= Int.max_value() - ids_per_spot
  claim result == shelf[..at] + pieces_of(shelf[at].food, first_id) + shelf[at + 1..]
  claim every basic: Food { amount_among(result, basic) == amount_among(shelf, basic) }
  claim every id: Int {
    uses_of(result, id)
      <= uses_of(shelf, id) + if first_id <= id < first_id + ids_per_spot { 1 } else { 0 }
  }

  dish = shelf[at].food
  pieces = numbered(dish.recipe, first_id, came_from: dish)
  prove every basic: Food { amount_among(pieces, basic) == amount_in(dish, basic) } by {
    parts_add_up(pieces, dish, basic)
  }

  prove every id: Int {
    uses_of(shelf[..at], id) + uses_of(shelf[at + 1..], id) <= uses_of(shelf, id)
  }

  prove pieces.size <= ids_per_spot
  shelf[..at] + pieces + shelf[at + 1..]
}

// What stays on a shelf after `falling` lands by its wall. Whatever goes over the edge is left in
// `falling`, for the shelf below.
fn shoved(shelf: [Item], level: Int, edit falling: List<Item>) -> List<Item> {
  spec lined_up = old falling + if level % 2 == 0 { shelf } else { shelf.reversed() }
  claim falling == tipped(lined_up)
  claim result == if level % 2 == 0 { kept(lined_up) } else { kept(lined_up).reversed() }
  claim every basic: Food {
    amount_among(result, basic) + amount_among(falling, basic)
      == amount_among(shelf, basic) + amount_among(old falling, basic)
  }

  claim every id: Int {
    uses_of(result, id) + uses_of(falling, id) == uses_of(shelf, id) + uses_of(old falling, id)
  }

  line = falling + from_wall(shelf, level)
  room = min(line.size, shelf_width)
  falling = line[room..]
  from_wall(line[..room], level)
}

// What cooks next behind the shut door. The shelves take their turns from the top.
pub fn Fridge.next_cooking(self) -> Cooking? {
  claim if result is some(next) { winning_run(@shelves[next.level]) == next.run }
  claim if result is some(next) {
    every above in 0..next.level { winner(@shelves[above]) is none }
  }

  claim if result is none {
    every shelf in @shelves {
      every run: Run { not can_cook(shelf, run) }
    }
  }

  for level, shelf in @shelves {
    if winning_run(shelf) is some(run) { return Cooking { level, run } }
  }

  none
}

pub fn Fridge.parts_of(self, cooking: Cooking) -> List<Item> {
  @shelves[cooking.level][cooking.run.from..cooking.run.to]
}

// Cooks one dish, or returns none if there's nothing left to cook.
pub fn Fridge.cook_next(edit self) -> Cooking? {
  claim result == (old self).next_cooking()

  // The run that wins on its shelf turns into its dish, and nothing else changes.
  claim if result is some(next) {
    shelf = (old @shelves)[next.level]
    wins(shelf, next.run)
      and @shelves == (old @shelves).with_item_at(next.level, with_dish(shelf, next.run))
  } else {
    @shelves == old @shelves
  }

  claim @drawer == old @drawer
  claim every basic: Food { stock(self, basic) == stock(old self, basic) }

  next = try @next_cooking()
  @shelves[next.level] = cooked(@shelves[next.level], next.run)
  next
}

// Cooks until nothing more can, since a new dish may make up a recipe with its own neighbors.
fn Fridge.cook_all(edit self) {
  claim terminates
  claim every level in 0..shelf_count { @shelves[level] == fully_cooked((old @shelves)[level]) }
  claim @drawer == old @drawer
  claim every basic: Food { stock(self, basic) == stock(old self, basic) }
  claim every shelf in @shelves {
    every run: Run { not can_cook(shelf, run) }
  }

  while @cook_next() is not none {
    invariant every level in 0..shelf_count {
      fully_cooked(@shelves[level]) == fully_cooked((old @shelves)[level])
    }

    decreases @shelves.sum(shelf => shelf.size)
  }
}

// The cooking ends the move, so any pieces that are left may re-form on the next.
pub fn Fridge.shut_door(edit self) {
  // Each shelf's winners cook in turn, and only then do the marks come off. The drawer never cooks.
  claim every level in 0..shelf_count {
    @shelves[level] == unmarked(fully_cooked((old @shelves)[level]))
  }

  claim @drawer == unmarked(old @drawer)
  claim every basic: Food { stock(self, basic) == stock(old self, basic) }
  claim every shelf in @shelves {
    every item in shelf { item.came_from is none }
  }

  @cook_all()
  for level in 0..shelf_count { @shelves[level] = settled(@shelves[level]) }
  @drawer = settled(@drawer)
}

pub spec fn unmarked(items: [Item]) -> [Item] {
  items.map(item => Item { ..item, came_from: none })
}

fn settled(items: [Item]) -> List<Item> {
  claim result == unmarked(items)
  claim every basic: Food { amount_among(result, basic) == amount_among(items, basic) }
  claim every id: Int { uses_of(result, id) == uses_of(items, id) }

  items.map(item => Item { id: item.id, food: item.food })
}
