// Makes up a night from a number. It fills a fridge at random, looks through all that the fridge
// can become, and asks for two dishes that are first seen together a few openings in.
import random { Rng }
import ./food { Food }
import ./fridge { Fridge }
import ./nights { Night }
import ./solver { Search }

// A fridge that can become more things than this is passed over, so that hints stay quick.
const most_outcomes = 1200

pub fn potluck_night(number: Int) -> Night {
  var rng = random.new(number)
  par = rng.between(3, 5)
  loop {
    shelves = random_shelves(edit rng)
    fridge = Fridge(shelves)
    if fridge.next_cooking() is not none { continue }
    dinner = rng.choice(dinners_that_take(par, fridge)) else continue
    note = "Everybody brought something, and nobody brought this."
    return Night { title: "Whatever's in there", note, dinner, par, shelves }
  }
}

fn random_shelves(edit rng: Rng) -> List<List<Food>> {
  basics: List<Food> = [:egg, :milk, :flour, :cheese, :tomato, :berry]
  var foods: List<Food> = [:pickles, :mustard]
  foods += rng.sample(Food.all.filter(food => food.is_dish()), 5)
  foods += rng.sample(basics + basics, 5)
  rng.shuffle(edit foods)
  [foods[..5], foods[5..9], foods[9..]]
}

// The pairs of new dishes that take exactly `par` openings to make.
fn dinners_that_take(par: Int, fridge: Fridge) -> List<List<Food>> {
  leftovers = dishes_in(fridge)
  var soonest = Map<List<Food>, Int>()
  var search = Search(fridge), openings = 0, outcomes = 0
  while not search.frontier.is_empty() {
    outcomes += search.frontier.size
    if outcomes > most_outcomes { return [] }
    for route in search.frontier {
      new_dishes = dishes_in(route.fridge).filter(dish => not leftovers.has(dish))
      for pair in pairs_of(new_dishes) {
        if not soonest.has(pair) { soonest[pair] = openings }
      }
    }

    search.deepen()
    openings += 1
  }

  soonest.keys().filter(pair => soonest[pair] == par)
}

// Each kind of dish that's on a shelf, in the cookbook's order.
fn dishes_in(fridge: Fridge) -> List<Food> {
  dishes = fridge.dish_spots().map(spot => fridge.item_at(spot).food)
  Food.all.filter(food => dishes.has(food))
}

fn pairs_of(dishes: [Food]) -> List<List<Food>> {
  var pairs = List<List<Food>>()
  for at, first in dishes {
    for second in dishes[at + 1..] { pairs.push([first, second]) }
  }

  pairs
}
