// Games that are played at random, for other tests to check.
import random { Rng }
import ./food { Food, all_dishes }
import ./fridge { Fridge, Spot }
import ./game { Game }
import ./nights { all_nights }
import ./plain { Model }
import ./potluck { potluck_night }
import ./solver { solve }

// One opening, on the fridge and on the plain one. `open` is just before the door shuts, once any
// dish has come apart.
pub data Turn {
  before: Fridge,
  choice: Spot?,
  open: Fridge,
  after: Fridge,
  plain_open: Model,
  plain_after: Model,
}

// The turns of two games. Recipes seldom compete among just any foods, so the second game is mostly
// of ingredients that cook.
pub fn random_turns(seed: u32) -> List<Turn> {
  var rng = random.new(seed)
  parts = all_dishes.flat_map(dish => dish.recipe)
  random_game(Food.all, edit rng) + random_game(parts + all_dishes, edit rng)
}

fn random_game(larder: [Food], edit rng: Rng) -> List<Turn> {
  foods = List.filled_by(
    3,
    _ => List.filled_by(min(rng.below(9), 5), _ => larder[rng.below(larder.size)]),
  )
  var fridge = Fridge(foods), model = Model(foods), turns = List<Turn>()
  for _ in 0..8 {
    before = copy fridge
    spot = Spot { level: rng.below(3), at: rng.below(5) }
    choice = if fridge.has_dish_at(spot) { some(spot) } else { none }
    if choice is not none {
      fridge.uncook(spot)
      model.uncook(spot.level, spot.at)
    }

    (open, plain_open) = (copy fridge, copy model)
    fridge.shut_door()
    model.shut_door()
    turns.push(Turn { before, choice, open, after: fridge, plain_open, plain_after: model })
  }

  turns
}

// A potluck after a few careless openings, which may have made its dinner or spoiled it.
pub fn game_gone_astray(seed: u32) -> Game {
  var rng = random.new(seed)
  var game = Game(potluck_night(rng.between(1, 99_999)).puzzle())
  for _ in 0..rng.between(1, 4) {
    if rng.choice(game.fridge.dish_spots()) is some(spot) {
      _ = game.uncook(game.fridge.item_at(spot).id)
    }

    _ = game.shut_door()
  }

  game
}

// A game of up to six openings, of which about half are careless, with the shelves at each place.
pub fn wander(seed: u32) -> (Game, List<List<List<Food>>>) {
  var rng = random.new(seed)
  var game = Game(all_nights[rng.below(10)].puzzle())
  var layouts: List<List<List<Food>>> = [game.fridge.foods()]
  for _ in 0..rng.between(0, 6) {
    var spot = rng.choice(game.fridge.dish_spots())
    if rng.below(2) == 0 and solve(game.fridge, game.puzzle.dinner) is some([best, ..]) {
      spot = if best is :uncook(there) { there } else { none }
    }

    if spot is some(there) { _ = game.uncook(game.fridge.item_at(there).id) }
    if game.shut_door() { layouts.push(game.fridge.foods()) }
  }

  (game, layouts)
}
