// What a fridge holds in all, and which recipes that's enough for.
import ./food { Food, all_dishes }
import ./fridge { Fridge }

fn basics_of(food: Food) -> List<Food> {
  if food.is_dish() { food.recipe.flat_map(part => basics_of(part)) } else { [food] }
}

// Each basic ingredient that's in the fridge, with its count, including those inside dishes.
pub fn stocktake(fridge: Fridge) -> Map<Food, Int> {
  var counts = Map<Food, Int>()
  for basic in fridge.items().flat_map(item => basics_of(item.food)).sorted_by(food => Int(food)) {
    counts.get_or_insert(basic, 0) += 1
  }

  counts
}

// The counts never change, so no other dish can ever turn up in this fridge.
pub fn possible_dishes(fridge: Fridge) -> List<Food> {
  counts = stocktake(fridge)
  all_dishes.filter(dish => is_enough(counts, basics_of(dish)))
}

fn is_enough(counts: Map<Food, Int>, needed: [Food]) -> Bool {
  needed.all(basic => needed.count(other => other == basic) <= (counts.get(basic) else 0))
}
