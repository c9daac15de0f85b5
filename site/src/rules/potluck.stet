// Makes up a night from a number. It fills a fridge at random, looks through all that the fridge
// can become, and asks for two dishes that are first seen together a few openings in.
import random { Rng }
import ./food { Food, all_dishes }
import ./fridge { Fridge }
import ./nights { Night }
import ./solver { Search }

// A fridge that can become more things than this is passed over, so that hints stay quick.
const most_outcomes = 600

pub fn potluck_night(number: Int) -> Night {
  var rng = random.new(number)
  loop {
    shelves = random_shelves(edit rng)
    fridge = Fridge(shelves)
    if fridge.next_cooking() is not none { continue }
    pars = par_for_each_dinner(fridge) else continue
    dinners = pars.keys().filter(pair => 3 <= pars[pair] <= 5)
    if dinners.is_empty() { continue }

    // Shared links rely on this draw. Stet promises that `below`, `sample` and `shuffle` stay the
    // same from one release to the next, but doesn't say that of `choice`.
    dinner = dinners[rng.below(dinners.size)]
    note = "Everybody brought something, and nobody brought this."
    return Night { title: "Whatever's in there", note, dinner, par: pars[dinner], shelves }
  }
}

fn random_shelves(edit rng: Rng) -> List<List<Food>> {
  basics: List<Food> = [:egg, :milk, :flour, :cheese, :tomato, :berry]
  var foods: List<Food> = [:pickles, :mustard]
  foods += rng.sample(all_dishes, 5)
  foods += rng.sample(basics + basics, 5)
  rng.shuffle(edit foods)
  [foods[..5], foods[5..9], foods[9..]]
}

// The fewest openings for each pair of new dishes, or none if the fridge has too many outcomes.
fn par_for_each_dinner(fridge: Fridge) -> Map<List<Food>, Int>? {
  proved require fridge.has_no_marks()

  leftovers = dishes_in(fridge)
  var soonest = Map<List<Food>, Int>()
  var search = Search(fridge), openings = 0, outcomes = 0
  while not search.frontier.is_empty() {
    outcomes += search.frontier.size
    if outcomes > most_outcomes { return none }
    for route in search.frontier {
      new_dishes = dishes_in(route.fridge).filter(dish => not leftovers.has(dish))
      for pair in pairs_of(new_dishes) {
        if not soonest.has(pair) { soonest[pair] = openings }
      }
    }

    search.deepen()
    openings += 1
  }

  soonest
}

// Each kind of dish that's on a shelf, in the cookbook's order.
fn dishes_in(fridge: Fridge) -> List<Food> {
  dishes = fridge.dish_spots().map(spot => fridge.item_at(spot).food)
  all_dishes.filter(dish => dishes.has(dish))
}

fn pairs_of(dishes: [Food]) -> List<List<Food>> {
  var pairs = List<List<Food>>()
  for at, first in dishes {
    for second in dishes[at + 1..] { pairs.push([first, second]) }
  }

  pairs
}
