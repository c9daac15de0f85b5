// Compares the fridge with the plain one, on random games.
import random
import ./fridge { Fridge, Spot }
import ./plain { Model, random_foods }

test "the fridge plays as the plain one does, and no two items share an id" (seed: u32) {
  var rng = random.new(seed)
  foods = random_foods(edit rng)
  var fridge = Fridge(foods), model = Model(foods)
  for _ in 0..8 {
    spot = Spot { level: rng.below(3), at: rng.below(5) }
    if fridge.has_dish_at(spot) {
      fridge.uncook(spot)
      model.uncook(spot.level, spot.at)
    }

    expect fridge.foods() == model.foods()
    items = fridge.items()
    expect Set.of(items.map(item => item.id)).size == items.size
    fridge.shut_door()
    model.shut_door()
    expect fridge.foods() == model.foods()
    expect fridge.drawer.map(item => item.food) == model.drawer
  }
}
