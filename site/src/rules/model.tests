// Compares the fridge with a slow, plain one that's written straight from the rules. This one tips
// a single item at a time, and knows a dish's pieces by who they are and not by a mark on them.
import random
import ./food { Food }
import ./fridge { Fridge, Spot }

data Thing { food: Food, serial: Int = 0 }
data Model { shelves: List<List<Thing>>, drawer: List<Food> = [], made: Int = 0 }

// Returns the serial numbers of the pieces.
fn Model.uncook(edit self, level: Int, at: Int) -> List<Int> {
  dish = @shelves[level].remove(at)
  var pieces = List<Int>()
  for offset, food in dish.food.recipe {
    @made += 1
    pieces.push(@made)
    @shelves[level].insert(at + offset, Thing { food, serial: @made })
  }

  while @shelves[0].size > 5 {
    thing = @shelves[0].remove(@shelves[0].size - 1)
    @shelves[1].push(thing)
  }

  while @shelves[1].size > 5 {
    thing = @shelves[1].remove(0)
    @shelves[2].insert(0, thing)
  }

  while @shelves[2].size > 5 {
    @drawer.insert(0, @shelves[2].remove(@shelves[2].size - 1).food)
  }

  pieces
}

fn cook(edit shelf: List<Thing>, pieces: [Int]) {
  loop {
    var options = List<(Int, Food)>()
    for dish in Food.all.filter(food => food.recipe.size > 0) {
      for from in 0..=shelf.size - dish.recipe.size {
        run = shelf[from..from + dish.recipe.size]
        is_recipe =
          run.map(thing => Int(thing.food)).sorted() == dish.recipe.map(food => Int(food)).sorted()
        if is_recipe and run.map(thing => thing.serial).sorted() != pieces {
          options.push((from, dish))
        }
      }
    }

    (start, winner) = options.min_by(((from, dish)) => (-dish.recipe.size, from)) else return
    shelf.remove_range(start, start + winner.recipe.size)
    shelf.insert(start, Thing { food: winner })
  }
}

test "the fridge plays as the plain one does, and no two items share an id" (seed: u32) {
  var rng = random.new(seed)
  foods = List.filled_by(
    3,
    _ => List.filled_by(min(rng.below(9), 5), _ => Food.all[rng.below(Food.all.size)]),
  )
  var fridge = Fridge(foods)
  var model = Model { shelves: foods.map(row => row.map(food => Thing { food })) }
  for _ in 0..8 {
    spot = Spot { level: rng.below(3), at: rng.below(5) }
    var pieces = List<Int>()
    if fridge.has_dish_at(spot) {
      fridge.uncook(spot)
      pieces = model.uncook(spot.level, spot.at)
    }

    items = fridge.items()
    expect Set.of(items.map(item => item.id)).size == items.size
    fridge.shut_door()
    for edit shelf in model.shelves { cook(edit shelf, pieces) }
    expect fridge.foods() == model.shelves.map(shelf => shelf.map(thing => thing.food))
    expect fridge.drawer.map(item => item.food) == model.drawer
  }
}
