import random
import ./game { Game }
import ./nights { all_nights }
import ./plain { fewest_openings }
import ./solver { solve }

// A game of up to six openings, of which about half are careless, with the shelves at each place.
fn wander(seed: u32) -> (Game, List<List<List<Food>>>) {
  var rng = random.new(seed)
  var game = Game(all_nights[rng.below(10)].puzzle())
  var layouts: List<List<List<Food>>> = [game.fridge.foods()]
  for _ in 0..rng.between(0, 6) {
    var spot = rng.choice(game.fridge.dish_spots())
    if rng.below(2) == 0 and solve(game.fridge, game.puzzle.dinner) is some([best, ..]) {
      spot = if best is :uncook(there) { there } else { none }
    }

    if spot is some(there) { _ = game.uncook(game.fridge.item_at(there).id) }
    if game.shut_door() { layouts.push(game.fridge.foods()) }
  }

  (game, layouts)
}

test "the dead ends are just the places where a plain search finds no dinner" (seed: u32) {
  set_time_limit(5m)
  (game, layouts) = wander(seed)
  last = last_hope_in(game.puzzle, game.moves)
  for place, layout in layouts {
    expect (place > last) == (fewest_openings(layout, game.puzzle.dinner) is none)
  }
}

test "a hint's count and its way back to par agree with a plain search" (seed: u32) {
  set_time_limit(5m)
  (game, layouts) = wander(seed)
  totals = List.filled_by(
    layouts.size,
    place => fewest_openings(layouts[place], game.puzzle.dinner).map(left => place + left),
  )
  plan = plan_for(game) else {
    expect game.is_won() or totals[game.openings()] is none
    return
  }

  expect totals[game.openings()] == plan.openings and plan.back_to != game.openings()
  expect (plan.back_to else game.openings()) == totals.find_last_where(it => it == game.puzzle.par)
}

test "from anywhere, following Hint to the end earns just the stars that it promised" (seed: u32) {
  set_time_limit(5m)
  var game = wander(seed).0, promises = List<Score>()
  while buy_hint(edit game) is some(plan) {
    promises.push(plan.score())
    if plan.dish is some(dish) { expect game.uncook(dish.id) }
    expect game.shut_door()
  }

  expect game.is_hinted == not promises.is_empty()
  for promise in promises {
    expect game.is_won() and game.score() == promise and promise.stars(game.puzzle.par) < 3
  }
}
