test "a recipe's parts cook in any order" {
  expect dish_made_of([:egg, :milk, :flour]) == :pancake
  expect dish_made_of([:flour, :egg, :milk]) == :pancake
}

test "a recipe needs each of its parts, and nothing more" {
  expect dish_made_of([]) is none
  expect dish_made_of([:flour]) is none
  expect dish_made_of([:flour, :flour]) == :bread
  expect dish_made_of([:egg, :egg, :flour]) is none
  expect dish_made_of([:egg, :milk, :flour, :pickles]) is none
}

test "no two dishes share a recipe" {
  for dish in Food.all.filter(food => food.is_dish()) { expect dish_made_of(dish.recipe) == dish }
}
