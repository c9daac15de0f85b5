// Makes up a night from a number. It fills a fridge at random, looks through all that the fridge
// can become, and asks for two dishes that are first seen together a few openings in.
import random { Rng }
import ./food { Food, all_dishes }
import ./fridge { Fridge }
import ./game { has_dinner }
import ./moves { is_par, layout_of, serves }
import ./nights { Night }
import ./solver { Search, first_found_is_shortest, layouts_of }

// A fridge that can become more things than this is passed over, so that hints stay quick.
const most_outcomes = 600

pub fn potluck_night(number: Int) -> Night {
  // The dinner can be made in its par, and nobody could do it in fewer.
  claim is_par(result.shelves, result.dinner, result.par)
  claim 3 <= result.par <= 5

  var rng = random.new(number)
  loop {
    shelves = random_shelves(edit rng)
    fridge = Fridge(shelves)
    if fridge.next_cooking() is not none { continue }
    pars = par_for_each_dinner(fridge) else continue
    dinners = pars.keys().filter(pair => 3 <= pars[pair] <= 5)
    if dinners.is_empty() { continue }

    // Shared links rely on this draw. Stet promises that `below`, `sample` and `shuffle` stay the
    // same from one release to the next, but doesn't say that of `choice`.
    dinner = dinners[rng.below(dinners.size)]
    note = "Everybody brought something, and nobody brought this."
    return Night { title: "Whatever's in there", note, dinner, par: pars[dinner], shelves }
  }
}

fn random_shelves(edit rng: Rng) -> List<List<Food>> {
  basics: List<Food> = [:egg, :milk, :flour, :cheese, :tomato, :berry]
  var foods: List<Food> = [:pickles, :mustard]
  foods += rng.sample(all_dishes, 5)
  foods += rng.sample(basics + basics, 5)
  rng.shuffle(edit foods)
  [foods[..5], foods[5..9], foods[9..]]
}

// The fewest openings for each pair of new dishes, or none if the fridge has too many outcomes.
fn par_for_each_dinner(fridge: Fridge) -> Map<List<Food>, Int>? {
  proved require fridge.has_no_marks()
  spec start = layout_of(fridge.shelves)
  claim if result is some(pars) {
    every dinner, par in pars { is_par(start, dinner, par) }
  }

  leftovers = dishes_in(fridge)
  var soonest = Map<List<Food>, Int>()
  var search = Search(fridge), outcomes = 0
  while not search.frontier.is_empty() {
    // Every pair that fewer openings can make has been noted, so a new one is at its soonest.
    invariant every layout in search.passed { has_each_pair(soonest, layout, leftovers) }

    outcomes += search.frontier.size
    if outcomes > most_outcomes { return none }
    for at, route in search.frontier {
      pairs = new_pairs(route.fridge, leftovers)
      for done, pair in pairs {
        invariant every layout in search.passed + layouts_of(search.frontier[..at]) {
          has_each_pair(soonest, layout, leftovers)
        }

        invariant every earlier in pairs[..done] { soonest.has(earlier) }

        if not soonest.has(pair) {
          proof first_found_is_shortest(search, route, pair)
          soonest[pair] = search.depth
        }
      }
    }

    search.deepen()
  }

  soonest
}

spec fn has_each_pair(pars: Map<List<Food>, Int>, layout: [[Food]], leftovers: [Food]) -> Bool {
  every pair: List<Food> {
    if is_new_pair(pair, leftovers) and serves(layout, pair) { pars.has(pair) }
  }
}

// Two dishes that weren't there at the start, in the cookbook's order.
spec fn is_new_pair(pair: [Food], leftovers: [Food]) -> Bool {
  pair.size == 2
    and Int(pair[0]) < Int(pair[1])
    and every dish in pair { dish.is_dish() and not leftovers.has(dish) }
}

fn new_pairs(fridge: Fridge, leftovers: [Food]) -> List<List<Food>> {
  claim every pair: List<Food> {
    result.has(pair) == (is_new_pair(pair, leftovers) and serves(layout_of(fridge.shelves), pair))
  }

  pairs_of(dishes_in(fridge).filter(dish => not leftovers.has(dish)))
}

// Each kind of dish that's on a shelf, in the cookbook's order.
fn dishes_in(fridge: Fridge) -> List<Food> {
  claim every dish: Food {
    result.has(dish) == (dish.is_dish() and serves(layout_of(fridge.shelves), [dish]))
  }

  all_dishes.filter(dish => has_dinner(fridge, [dish]))
}

fn pairs_of(dishes: [Food]) -> List<List<Food>> {
  claim every pair: List<Food> { result.has(pair) == is_pair_from(pair, dishes, dishes) }

  var pairs = List<List<Food>>()
  for at, first in dishes {
    for done, second in dishes {
      invariant every pair: List<Food> {
        pairs.has(pair)
          == (is_pair_from(pair, dishes[..at], dishes)
            or is_pair_from(pair, [first], dishes[..done]))
      }

      if Int(first) < Int(second) { pairs.push([first, second]) }
    }
  }

  pairs
}

spec fn is_pair_from(pair: [Food], firsts: [Food], seconds: [Food]) -> Bool {
  pair is [first, second] and Int(first) < Int(second) and firsts.has(first) and seconds.has(second)
}
