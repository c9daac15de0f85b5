import ./sketches { fridge_of, names_of, sketch_of }

fn uncooked(sketch: Str, level: Level, at: Size) -> Fridge {
  var fridge = fridge_of(sketch)
  fridge.uncook(Spot { level, at })
  fridge
}

test "a pancake becomes an egg, milk and flour, where it stood" {
  fridge = uncooked("pickles pancake mustard / berry / tomato", 0, 1)
  expect sketch_of(fridge) == "pickles egg milk flour mustard / berry / tomato"
  expect fridge.shelves[0].map(item => item.came_from == :pancake)
    == [false, true, true, true, false]
}

test "a dish that's made of a dish comes apart one step at a time" {
  expect sketch_of(uncooked("egg / spaghetti / milk", 1, 0)) == "egg / pasta tomato / milk"
}

test "the top shelf tips to the right, and what lands last shoves what landed first" {
  fridge = uncooked("pancake pickles mustard tomato berry / cheese / egg", 0, 0)
  expect sketch_of(fridge) == "egg milk flour pickles mustard / cheese berry tomato / egg"
}

test "the middle shelf tips to the left" {
  fridge = uncooked("egg / berry tomato mustard pickles pancake / cheese", 1, 4)
  expect sketch_of(fridge) == "egg / mustard pickles egg milk flour / tomato berry cheese"
}

test "in a full fridge, one shove reaches the drawer" {
  fridge = uncooked("soup egg egg egg berry / cheese egg egg egg egg / egg egg egg egg flour", 0, 0)
  expect sketch_of(fridge)
    == "tomato milk egg egg egg / egg egg egg egg berry / cheese egg egg egg egg"
  expect names_of(fridge.drawer) == "flour"
}
