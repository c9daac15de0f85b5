import ./game { Puzzle }
import ./plain { fewest_openings }
import ./random_games { game_gone_astray, wander }
import ./sketches { fridge_of }

// Follows the hints to the end. Each has to count on the plain search's fewest openings, and they
// give up only if it does.
fn check_hints(take game: Game) {
  needed = fewest_openings(game.fridge.foods(), game.puzzle.dinner) else {
    expect hint_for(game) is none and not game.is_won()
    return
  }

  for left in reverse 1..=needed {
    hint = hint_for(game) else panic("dinner can still be made")
    expect hint.openings == game.openings() + left
    if hint.dish is some(dish) { expect game.uncook(dish.id) }
    expect game.shut_door()
  }

  expect game.is_won() and hint_for(game) is none
}

test "the hints agree with a plain search, wherever the player has got to" (seed: u32) {
  set_time_limit(5m)
  check_hints(game_gone_astray(seed))
}

test "the hints agree with it where there's nothing to uncook" {
  dinner = each(Food.soup, Food.cake)
  check_hints(Game(Puzzle { fridge: fridge_of("tomato milk / egg / "), dinner: [dinner], par: 1 }))
}

test "a hint's count and its way back to par agree with a plain search" (seed: u32) {
  set_time_limit(5m)
  (game, layouts) = wander(seed)
  totals = List.filled_by(
    layouts.size,
    place => fewest_openings(layouts[place], game.puzzle.dinner).map(left => place + left),
  )
  hint = hint_for(game) else {
    expect game.is_won() or totals[game.openings()] is none
    return
  }

  expect totals[game.openings()] == hint.openings and hint.back_to != game.openings()
  expect (hint.back_to else game.openings()) == totals.find_last_where(it => it == game.puzzle.par)
}

test "from anywhere, following Hint to the end earns just the stars that it promised" (seed: u32) {
  set_time_limit(5m)
  var game = wander(seed).0, promises = List<Score>()
  while buy_hint(edit game) is some(hint) {
    promises.push(hint.score())
    if hint.dish is some(dish) { expect game.uncook(dish.id) }
    expect game.shut_door()
  }

  expect game.is_hinted == not promises.is_empty()
  for promise in promises {
    expect game.is_won() and game.score() == promise and promise.stars(game.puzzle.par) < 3
  }
}
