// A slow, plain game that's written straight from the rules, for tests to compare the real one
// with. It shares only the table of foods. It tips a single item at a time, and knows a dish's
// pieces by who they are and not by a mark on them.
import random { Rng }
import ./food { Food }

data Thing { food: Food, serial: Int = 0 }

// `pieces` has the serial numbers of what has come out of a dish since the door opened.
pub type Model {
  shelves: List<List<Thing>>,
  pub readonly drawer: List<Food> = [],
  pieces: List<Int> = [],
  made: Int = 0,
}

pub fn Model.new(foods: [List<Food>]) -> Model {
  Model { shelves: foods.map(row => row.map(food => Thing { food })) }
}

pub fn Model.foods(self) -> List<List<Food>> {
  @shelves.map(shelf => shelf.map(thing => thing.food))
}

pub fn Model.uncook(edit self, level: Int, at: Int) {
  dish = @shelves[level].remove(at)
  for offset, food in dish.food.recipe {
    @made += 1
    @pieces.push(@made)
    @shelves[level].insert(at + offset, Thing { food, serial: @made })
  }

  while @shelves[0].size > 5 {
    thing = @shelves[0].remove(@shelves[0].size - 1)
    @shelves[1].push(thing)
  }

  while @shelves[1].size > 5 {
    thing = @shelves[1].remove(0)
    @shelves[2].insert(0, thing)
  }

  while @shelves[2].size > 5 {
    @drawer.insert(0, @shelves[2].remove(@shelves[2].size - 1).food)
  }
}

pub fn Model.shut_door(edit self) {
  for edit shelf in @shelves { cook(edit shelf, @pieces) }
  @pieces = []
}

fn cook(edit shelf: List<Thing>, pieces: [Int]) {
  loop {
    var options = List<(Int, Food)>()
    for dish in Food.all.filter(food => food.recipe.size > 0) {
      for from in 0..=shelf.size - dish.recipe.size {
        run = shelf[from..from + dish.recipe.size]
        is_recipe =
          run.map(thing => Int(thing.food)).sorted() == dish.recipe.map(food => Int(food)).sorted()
        if is_recipe and run.map(thing => thing.serial).sorted() != pieces {
          options.push((from, dish))
        }
      }
    }

    (start, winner) = options.min_by(((from, dish)) => (-dish.recipe.size, from)) else return
    shelf.remove_range(start, start + winner.recipe.size)
    shelf.insert(start, Thing { food: winner })
  }
}

// What the shelves can hold after one more opening.
fn outcomes(foods: [List<Food>]) -> List<List<List<Food>>> {
  var models: List<Model> = [Model(foods)]
  for level, row in foods {
    for at, food in row {
      if food.recipe.is_empty() { continue }
      var model = Model(foods)
      model.uncook(level, at)
      models.push(model)
    }
  }

  for edit model in models { model.shut_door() }
  models.map(model => model.foods())
}

// The fewest openings that make a dinner, or none if no number of them does. Unlike the solver, it
// keeps no frontier or routes. Each round tries every move again, in every fridge reached so far.
pub fn fewest_openings(start: List<List<Food>>, dinner: [Food]) -> Int? {
  var reached = Set.of([start]), openings = 0
  loop {
    for foods in reached {
      if dinner.all(dish => foods.any(row => row.has(dish))) { return openings }
    }

    var further = copy reached
    for foods in reached {
      for outcome in outcomes(foods) { _ = further.add(outcome) }
    }

    if further.size == reached.size { return none }
    reached = further
    openings += 1
  }
}

// Any foods at all, on shelves that are often full.
pub fn random_foods(edit rng: Rng) -> List<List<Food>> {
  List.filled_by(
    3,
    _ => List.filled_by(min(rng.below(9), 5), _ => Food.all[rng.below(Food.all.size)]),
  )
}
