// A slow, plain game that's written straight from the rules, for tests to compare the real one
// with. It shares only the table of foods. It tips a single item at a time, and knows a dish's
// pieces by who they are and not by a mark on them.
import ./food { Food }

// If a thing cooked when the door last shut, it has taken the place of `width` things, by way of
// these `dishes`.
pub data Thing { food: Food, serial: Int = 0, width: Int = 1, dishes: List<Food> = [] }

// One dish's cooking. `rivals` has the other dishes that could have had some of its parts.
pub data Event { level: Int, from: Int, parts: List<Food>, dish: Food, rivals: Set<Food> }

// `events` has what cooked when the door last shut. `pieces` has the serial numbers of what has
// come out of a dish since then.
pub type Model {
  pub readonly shelves: List<List<Thing>>,
  pub readonly drawer: List<Food> = [],
  pub readonly events: List<Event> = [],
  pieces: List<Int> = [],
  made: Int = 0,
}

pub fn Model.new(foods: [List<Food>]) -> Model {
  Model { shelves: foods.map(row => row.map(food => Thing { food })) }
}

pub fn Model.foods(self) -> List<List<Food>> {
  @shelves.map(shelf => shelf.map(thing => thing.food))
}

// The dishes on the shelves, apart from any that have just come out of another.
pub fn Model.dishes_to_pick(self) -> List<Food> {
  @shelves
    .flat_map(shelf => shelf.filter(thing => not @pieces.has(thing.serial)))
    .map(thing => thing.food)
    .filter(food => food.recipe.size > 0)
}

pub fn Model.uncook(edit self, level: Int, at: Int) {
  dish = @shelves[level].remove(at)
  for offset, food in dish.food.recipe {
    @made += 1
    @pieces.push(@made)
    @shelves[level].insert(at + offset, Thing { food, serial: @made })
  }

  while @shelves[0].size > 5 {
    thing = @shelves[0].remove(@shelves[0].size - 1)
    @shelves[1].push(thing)
  }

  while @shelves[1].size > 5 {
    thing = @shelves[1].remove(0)
    @shelves[2].insert(0, thing)
  }

  while @shelves[2].size > 5 {
    @drawer.insert(0, @shelves[2].remove(@shelves[2].size - 1).food)
  }
}

pub fn Model.shut_door(edit self) {
  @events = []
  for level in 0..3 { cook(edit @shelves[level], level, @pieces, edit @events) }
  @pieces = []
}

fn cook(edit shelf: List<Thing>, level: Int, pieces: [Int], edit events: List<Event>) {
  shelf = shelf.map(thing => Thing { food: thing.food, serial: thing.serial })
  loop {
    var options = List<(Int, Food)>()
    for dish in Food.all.filter(food => food.recipe.size > 0) {
      for from in 0..=shelf.size - dish.recipe.size {
        run = shelf[from..from + dish.recipe.size]
        is_recipe =
          run.map(thing => Int(thing.food)).sorted() == dish.recipe.map(food => Int(food)).sorted()
        if is_recipe and run.map(thing => thing.serial).sorted() != pieces {
          options.push((from, dish))
        }
      }
    }

    (start, winner) = options.min_by(((from, dish)) => (-dish.recipe.size, from)) else return
    end = start + winner.recipe.size
    parts = copy shelf[start..end]
    overlapping = options.filter(((from, dish)) => from < end and start < from + dish.recipe.size)
    rivals = Set.of(overlapping.map(((_, dish)) => dish).filter(dish => dish != winner))
    events.push(Event { level, from: start, parts: parts.map(it => it.food), dish: winner, rivals })

    dishes = parts.flat_map(part => part.dishes) + [winner]
    shelf.remove_range(start, end)
    shelf.insert(start, Thing { food: winner, width: parts.sum(part => part.width), dishes })
  }
}

// The basic ingredients that are left once every dish has come apart as far as it can.
pub fn raw(foods: [Food]) -> List<Food> {
  foods.flat_map(food => if food.recipe.is_empty() { [food] } else { raw(food.recipe) })
}

// What the shelves can hold after one more opening.
fn outcomes(foods: [List<Food>]) -> List<List<List<Food>>> {
  var models: List<Model> = [Model(foods)]
  for level, row in foods {
    for at, food in row {
      if food.recipe.is_empty() { continue }
      var model = Model(foods)
      model.uncook(level, at)
      models.push(model)
    }
  }

  for edit model in models { model.shut_door() }
  models.map(model => model.foods())
}

// The fewest openings that make a dinner, or none if no number of them does. Unlike the solver, it
// keeps no frontier or routes. Each round tries every move again, in every fridge reached so far.
pub fn fewest_openings(start: List<List<Food>>, dinner: [Food]) -> Int? {
  var reached = Set.of([start]), openings = 0
  loop {
    for foods in reached {
      if dinner.all(dish => foods.any(row => row.has(dish))) { return openings }
    }

    var further = copy reached
    for foods in reached {
      for outcome in outcomes(foods) { _ = further.add(outcome) }
    }

    if further.size == reached.size { return none }
    reached = further
    openings += 1
  }
}
