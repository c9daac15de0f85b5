import random
import ./game { Game, Puzzle }
import ./nights { all_nights }
import ./plain { fewest_openings }
import ./potluck { potluck_night }
import ./sketches { fridge_of }

fn uncook_at(level: Int, at: Int) -> Move { :uncook(Spot { level, at }) }

test "a dinner that's already there takes no moves" {
  expect solve(fridge_of("soup / egg / egg"), [:soup]) is some([])
}

test "a dish inside a dish takes two openings to get into" {
  moves = solve(fridge_of("egg / flour spaghetti / egg"), [:bread])
  expect moves == some([uncook_at(1, 1), uncook_at(1, 1)])
}

test "sometimes the best move is just to shut the door" {
  expect solve(fridge_of("tomato milk / egg / egg"), [:soup]) is some([:just_shut])
}

test "ingredients that a jar keeps apart never make dinner" {
  expect solve(fridge_of("soup pickles berry / egg / egg"), [:shake]) is none
}

// A potluck after a few careless openings, which may have made its dinner or spoiled it.
fn game_gone_astray(seed: u32) -> Game {
  var rng = random.new(seed)
  var game = Game(potluck_night(rng.between(1, 99_999)).puzzle())
  for _ in 0..rng.between(1, 4) {
    if rng.choice(game.fridge.dish_spots()) is some(spot) {
      _ = game.uncook(game.fridge.item_at(spot).id)
    }

    _ = game.shut_door()
  }

  game
}

// Follows the hints to the end. They have to count down from the plain search's fewest openings,
// and give up only if it does.
fn check_hints(take game: Game) {
  dinner = game.puzzle.dinner
  needed = fewest_openings(game.fridge.foods(), dinner) else {
    expect hint_for(game.fridge, dinner) == :hopeless
    return
  }

  for left in reverse 1..=needed {
    match hint_for(game.fridge, dinner) {
      some(:uncook(dish, openings)) => expect openings == left and game.uncook(dish.id)
      other => expect other == :just_shut(left)
    }

    expect game.shut_door()
  }

  expect game.is_won() and hint_for(game.fridge, dinner) is none
}

test "the hints agree with a plain search, wherever the player has got to" (seed: u32) {
  set_time_limit(5m)
  check_hints(game_gone_astray(seed))
}

test "the hints agree with it where there's nothing to uncook" {
  dinner = each(Food.soup, Food.cake)
  check_hints(Game(Puzzle { fridge: fridge_of("tomato milk / egg / "), dinner: [dinner], par: 1 }))
}

// A hint's search holds up the page, and nothing proves how soon it ends. Wherever the player has
// got to, it looks through only some of these fridges.
test "no planned night can become more than a thousand different fridges" {
  set_time_limit(120s)
  night = all_nights[each(0..all_nights.size)]
  var search = Search(night.puzzle().fridge), fridges = 0
  while not search.frontier.is_empty() {
    fridges += search.frontier.size
    expect fridges <= 1000
    search.deepen()
  }
}
