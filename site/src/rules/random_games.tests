// Plays random games on the fridge and on the plain one, side by side.
import random { Rng }
import ./food { Food, all_dishes }
import ./fridge { Fridge, Spot }
import ./plain { Model }

// One opening. `open` is the fridge just before the door shuts, once any dish has come apart.
pub data Turn {
  before: Fridge,
  choice: Spot?,
  open: Fridge,
  after: Fridge,
  plain_open: Model,
  plain_after: Model,
}

// The turns of two games. Recipes seldom compete among just any foods, so the second game is mostly
// of ingredients that cook.
pub fn random_turns(seed: u32) -> List<Turn> {
  var rng = random.new(seed)
  parts = all_dishes.flat_map(dish => dish.recipe)
  random_game(Food.all, edit rng) + random_game(parts + all_dishes, edit rng)
}

fn random_game(larder: [Food], edit rng: Rng) -> List<Turn> {
  foods = List.filled_by(
    3,
    _ => List.filled_by(min(rng.below(9), 5), _ => larder[rng.below(larder.size)]),
  )
  var fridge = Fridge(foods), model = Model(foods), turns = List<Turn>()
  for _ in 0..8 {
    before = copy fridge
    spot = Spot { level: rng.below(3), at: rng.below(5) }
    choice = if fridge.has_dish_at(spot) { some(spot) } else { none }
    if choice is not none {
      fridge.uncook(spot)
      model.uncook(spot.level, spot.at)
    }

    (open, plain_open) = (copy fridge, copy model)
    fridge.shut_door()
    model.shut_door()
    turns.push(Turn { before, choice, open, after: fridge, plain_open, plain_after: model })
  }

  turns
}
