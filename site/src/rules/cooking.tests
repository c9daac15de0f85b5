fn shelf_of(foods: [Food]) -> List<Item> {
  List.filled_by(foods.size, id => Item { id, food: foods[id] })
}

// A shelf whose first `count` items have just come out of `dish`.
fn with_pieces(foods: [Food], count: Int, dish: Food) -> List<Item> {
  var items = shelf_of(foods)
  for at in 0..count { items[at].came_from = dish }
  items
}

test "nothing cooks on an empty shelf, or across a jar" {
  expect winning_run([]) is none
  expect winning_run(shelf_of([:egg, :pickles, :cheese])) is none
}

test "the longest recipe wins, even against one further left" {
  shelf = shelf_of([:cheese, :egg, :flour, :milk])
  expect winning_run(shelf) == Run { from: 1, to: 4, dish: :pancake }
}

test "of two recipes that are equally long, the leftmost wins" {
  expect winning_run(shelf_of([:egg, :cheese, :tomato])) == Run { from: 0, to: 2, dish: :omelet }
  expect winning_run(shelf_of([:tomato, :cheese, :egg])) == Run { from: 0, to: 2, dish: :salad }
}

test "a dish doesn't re-form from its own pieces" {
  expect winning_run(with_pieces([:egg, :milk, :flour], 3, :pancake)) is none
}

test "it does form again if one piece is different" {
  shelf = with_pieces([:egg, :milk, :flour, :egg], 3, :pancake)
  expect winning_run(shelf) == Run { from: 1, to: 4, dish: :pancake }
}

test "all of a dish's pieces can go into a longer one" {
  shelf = with_pieces([:egg, :milk, :flour, :berry], 3, :pancake)
  expect winning_run(shelf) == Run { from: 0, to: 4, dish: :cake }
}
