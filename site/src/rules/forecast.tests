import ./sketches { fridge_of }

test "a chain of dishes is two steps, but one batch" {
  forecast = forecast_for(fridge_of("pickles tomato egg flour / milk berry / "))
  expect forecast.steps.map(step => step.dish) == [:pasta, :spaghetti, :shake]
  expect forecast.batches == [
    Batch { ids: [1, 2, 3], dishes: [:pasta, :spaghetti] },
    Batch { ids: [5, 6], dishes: [:shake] },
  ]
}

test "a recipe beats only those that overlap it" {
  fridge = fridge_of("egg cheese tomato / milk berry egg cheese / cheese egg flour milk")
  expect forecast_for(fridge).steps.map(step => step.beaten)
    == [[:salad], [], [], [:omelet, :pasta]]
}
