import ./random_games { random_turns }
import ./sketches { fridge_of }

test "a chain of dishes is two steps, but one batch" {
  forecast = forecast_for(fridge_of("pickles tomato egg flour / milk berry / "))
  expect forecast.steps.map(step => step.dish) == [:pasta, :spaghetti, :shake]
  expect forecast.batches == [
    Batch { ids: [1, 2, 3], dishes: [:pasta, :spaghetti] },
    Batch { ids: [5, 6], dishes: [:shake] },
  ]
}

test "a recipe beats only those that overlap it" {
  fridge = fridge_of("egg cheese tomato / milk berry egg cheese / cheese egg flour milk")
  expect forecast_for(fridge).steps.map(step => step.beaten)
    == [[:salad], [], [], [:omelet, :pasta]]
}

test "the steps are those that the plain fridge goes on to take, against the same rivals" (
  seed: u32,
) {
  for turn in random_turns(seed) {
    expect forecast_for(turn.open).steps
        .map(step => (step.parts, step.dish, step.beaten.sorted_by(dish => Int(dish))))
      == turn.plain_after.events.map(
        event => (event.parts, event.dish, Food.all.filter(dish => event.rivals.has(dish)))
      )
  }
}

test "each batch has just the items that end up in one of the plain fridge's dishes" (seed: u32) {
  for turn in random_turns(seed) {
    forecast = forecast_for(turn.open)
    var batches = List<Batch>()
    for level, shelf in turn.plain_after.shelves {
      var from = 0
      for thing in shelf {
        items = turn.open.shelves[level][from..from + thing.width]
        has_cooked = not thing.dishes.is_empty()
        if has_cooked {
          batches.push(Batch { ids: items.map(item => item.id), dishes: thing.dishes })
        }

        expect items.all(item => forecast.will_cook(item) == has_cooked)
        from += thing.width
      }
    }

    expect forecast.batches.sorted_by(batch => batch.ids[0])
      == batches.sorted_by(batch => batch.ids[0])
  }
}
