import ./food { all_dishes }
import ./random_games { random_turns }
import ./sketches { fridge_of, names_of, sketch_of }

fn uncooked(sketch: Str, level: Level, at: Size) -> Fridge {
  var fridge = fridge_of(sketch)
  fridge.uncook(Spot { level, at })
  fridge
}

test "a pancake becomes an egg, milk and flour, where it stood" {
  fridge = uncooked("pickles pancake mustard / berry / tomato", 0, 1)
  expect sketch_of(fridge) == "pickles egg milk flour mustard / berry / tomato"
  expect fridge.shelves[0].map(item => item.came_from == :pancake)
    == [false, true, true, true, false]
}

test "a dish that's made of a dish comes apart one step at a time" {
  expect sketch_of(uncooked("egg / spaghetti / milk", 1, 0)) == "egg / pasta tomato / milk"
}

test "the top shelf tips to the right, and what lands last shoves what landed first" {
  fridge = uncooked("pancake pickles mustard tomato berry / cheese / egg", 0, 0)
  expect sketch_of(fridge) == "egg milk flour pickles mustard / cheese berry tomato / egg"
}

test "the middle shelf tips to the left" {
  fridge = uncooked("egg / berry tomato mustard pickles pancake / cheese", 1, 4)
  expect sketch_of(fridge) == "egg / mustard pickles egg milk flour / tomato berry cheese"
}

test "in a full fridge, one shove reaches the drawer" {
  fridge = uncooked("soup egg egg egg berry / cheese egg egg egg egg / egg egg egg egg flour", 0, 0)
  expect sketch_of(fridge)
    == "tomato milk egg egg egg / egg egg egg egg berry / cheese egg egg egg egg"
  expect names_of(fridge.drawer) == "flour"
}

fn after_move(sketch: Str, level: Level, at: Size) -> Fridge {
  var fridge = uncooked(sketch, level, at)
  fridge.shut_door()
  fridge
}

test "shutting the door cooks on every shelf, including what has just fallen" {
  fridge = after_move("cheese pancake pickles berry / mustard milk / egg", 0, 1)
  expect sketch_of(fridge) == "omelet milk flour pickles / mustard shake / egg"
}

test "a new dish goes on to cook with its neighbors" {
  expect sketch_of(after_move("tomato flour omelet / egg / egg", 0, 2))
    == "spaghetti cheese / egg / egg"
}

test "the end of one shelf is no neighbor to the next" {
  expect fridge_of("pickles egg / pickles cheese / tomato").next_cooking() is none
}

test "a dish's pieces stay apart for that move, and re-form on the next" {
  var fridge = after_move("pancake / berry / berry", 0, 0)
  expect sketch_of(fridge) == "egg milk flour / berry / berry"
  fridge.shut_door()
  expect sketch_of(fridge) == "pancake / berry / berry"
}

test "no dish snaps back, wherever it stands and however its pieces tip" {
  dish = all_dishes[each(0..all_dishes.size)]
  spot = Spot { level: each(0..3), at: each(0..5) }
  var foods = List.filled(3, List.filled(5, Food.pickles))
  foods[spot.level][spot.at] = dish
  var fridge = Fridge(foods)
  fridge.uncook(spot)
  fridge.shut_door()
  expect not fridge.items().any(item => item.food == dish)
}

test "nothing cooks in the drawer" {
  fridge = after_move("berry / berry / pancake pickles mustard egg cheese", 2, 0)
  expect names_of(fridge.drawer) == "egg cheese"
}

test "the fridge plays as the plain one does, and no two items share an id" (seed: u32) {
  for turn in random_turns(seed) {
    items = turn.open.items()
    expect Set.of(items.map(item => item.id)).size == items.size
    expect turn.open.foods() == turn.plain_open.foods()
    expect turn.after.foods() == turn.plain_after.foods()
    expect turn.after.drawer.map(item => item.food) == turn.plain_after.drawer
  }
}
