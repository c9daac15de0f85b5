// What a fridge holds in all, and which recipes that's enough for.
import ./cooking { amount_among }
import ./food { Food, all_dishes, amount_in, dish_holds_its_parts, tally }
import ./fridge { Fridge, stock }

fn basics_of(foods: [Food]) -> List<Food> {
  claim every basic: Food {
    result.count_of(basic) == foods.sum(food => amount_in(food, basic))
  }

  var basics = List<Food>()
  for food in foods {
    if food.is_dish() {
      prove every basic: Food {
        amount_in(food, basic) == food.recipe.sum(part => amount_in(part, basic))
      } by {
        dish_holds_its_parts(food, basic)
      }

      basics += basics_of(food.recipe)
    } else {
      basics.push(food)
    }
  }

  basics
}

// Each basic ingredient that's in the fridge, with its count, including those inside dishes.
pub fn stocktake(fridge: Fridge) -> Map<Food, Size> {
  claim every basic: Food { (result.get(basic) else 0) == stock(fridge, basic) }
  claim every _, count in result { count > 0 }

  basics = basics_of(fridge.items().map(item => item.food)).sorted_by(food => Int(food))
  prove every basic: Food { basics.count_of(basic) == stock(fridge, basic) }
  var counts = Map<Food, Size>()
  for at, basic in basics {
    invariant every food: Food { (counts.get(food) else 0) == basics[..at].count_of(food) }

    counts.get_or_insert(basic, 0) += 1
  }

  counts
}

pub spec fn has_enough_for(fridge: Fridge, dish: Food) -> Bool {
  every basic: Food { amount_in(dish, basic) <= stock(fridge, basic) }
}

// The counts never change, so no other dish can ever turn up in this fridge.
pub fn possible_dishes(fridge: Fridge) -> List<Food> {
  claim every dish: Food {
    result.has(dish) == (dish.is_dish() and has_enough_for(fridge, dish))
  }

  counts = stocktake(fridge)
  all_dishes.filter(dish => is_enough(counts, dish))
}

// Nobody meets a dish that their cookbook left out. Each step of a move keeps the stock, so `later`
// can be the fridge at any time that night, even halfway through the cooking.
pub proof fn no_recipe_is_missing(start: Fridge, later: Fridge) {
  require every basic: Food { stock(later, basic) == stock(start, basic) }
  claim every shelf in later.shelves {
    every item in shelf { has_enough_for(start, item.food) }
  }

  prove every shelf in later.shelves {
    every item in shelf {
      every basic: Food { amount_in(item.food, basic) <= stock(later, basic) }
    }
  } by {
    prove every row in later.shelves { amount_among(row, basic) >= 0 }
    prove amount_in(item.food, basic) <= amount_among(shelf, basic)
  }
}

fn is_enough(counts: Map<Food, Size>, dish: Food) -> Bool {
  claim result == every basic: Food { amount_in(dish, basic) <= (counts.get(basic) else 0) }

  needed = basics_of([dish])
  prove every basic: Food { needed.count_of(basic) == amount_in(dish, basic) }
  prove every basic: Food { needed.has(basic) or needed.count_of(basic) == 0 }
  needed.all(basic => tally(needed, basic) <= (counts.get(basic) else 0))
}
