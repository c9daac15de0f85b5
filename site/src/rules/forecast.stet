// What will cook when the door shuts, and why, so that the page can say so beforehand.
import ./cooking { Item, Run, dish_from, steps_on }
import ./food { Food }
import ./fridge { Fridge }

// `beaten` has the other dishes that wanted some of the same parts.
pub data Step { parts: List<Food>, dish: Food, beaten: List<Food> }

// Items that will end up in one dish. `dishes` has each that they go through, and ends with it.
pub data Batch { ids: List<Int>, dishes: List<Food> }

pub data Forecast { steps: List<Step> = [], batches: List<Batch> = [] }

pub fn Forecast.will_cook(self, item: Item) -> Bool {
  @batches.any(batch => batch.ids.has(item.id))
}

spec fn Forecast.told(self) -> [([Food], Food)] { @steps.map(step => (step.parts, step.dish)) }

spec fn steps_in(fridge: Fridge) -> [([Food], Food)] {
  steps_on(fridge.shelves[0]) + steps_on(fridge.shelves[1]) + steps_on(fridge.shelves[2])
}

pub fn forecast_for(take fridge: Fridge) -> Forecast {
  // Its steps are just those that shutting the door will take, from the top shelf down.
  claim result.told() == steps_in(fridge)
  claim terminates

  spec all_steps = steps_in(fridge)
  var forecast = Forecast {}
  while fridge.next_cooking() is some(next) {
    invariant forecast.told() + steps_in(fridge) == all_steps
    decreases fridge.shelves.sum(shelf => shelf.size)

    parts = fridge.parts_of(next)
    beaten = rivals_of(next.run, fridge.shelves[next.level])
    forecast.steps.push(Step { parts: parts.map(item => item.food), dish: next.run.dish, beaten })
    forecast.add_batch(parts, next.run.dish)
    _ = fridge.cook_next()
  }

  forecast
}

// A dish keeps the id of one of its parts, which is how a later batch finds an earlier one.
fn Forecast.add_batch(edit self, parts: [Item], dish: Food) {
  var batch = Batch { ids: [], dishes: [] }
  for part in parts {
    if @batches.find_where(other => other.ids.has(part.id)) is some(at) {
      earlier = @batches.remove(at)
      batch.ids += earlier.ids
      batch.dishes += earlier.dishes
    } else {
      batch.ids.push(part.id)
    }
  }

  batch.dishes.push(dish)
  @batches.push(batch)
}

fn rivals_of(winner: Run, shelf: [Item]) -> List<Food> {
  var rivals = List<Food>()
  for from in 0..winner.to {
    for to in max(from, winner.from) + 1..=shelf.size {
      dish = dish_from(shelf[from..to]) else continue
      if dish != winner.dish and not rivals.has(dish) { rivals.push(dish) }
    }
  }

  rivals
}
