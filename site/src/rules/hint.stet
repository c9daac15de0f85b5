// A best move from where the player stands, and the price of being told it.
import ./cooking { Item }
import ./food { Food }
import ./fridge { Spot }
import ./game { Game }
import ./hindsight { can_finish, last_to_finish }
import ./moves { Move, is_hopeless, is_par, is_shortest, layout_of }
import ./score { Score }
import ./solver { solve }

// `dish` is none if the best move is just to shut the door. `openings` is how many dinner then
// takes in all, and if that's over par, `back_to` is the latest place where it isn't.
pub data Hint { dish: Item?, openings: Int, back_to: Int? = none }

// A hint is only given once its price is paid, so this is the score that following it ends with.
pub fn Hint.score(self) -> Score { Score { openings: @openings, is_hinted: true } }

// This is the only way to get a hint. With no move to point at, it's free.
pub fn buy_hint(edit game: Game) -> Hint? {
  claim result == hint_for(old game)
  claim game.is_hinted == (old game.is_hinted or result is not none)
  claim game.moves == old game.moves and game.later == old game.later
  claim if result is some(hint) {
    hint.score().stars(game.puzzle.par) < 3 and game.score().stars(game.puzzle.par) < 3
  }

  hint = try hint_for(game)
  game.note_a_hint()
  hint
}

// Whether one of the shortest ways to the dinner begins with this move, and takes this many
// openings.
spec fn is_best_move(start: [[Food]], move: Move, dinner: [Food], openings: Int) -> Bool {
  any moves: List<Move> {
    is_shortest(start, moves, dinner) and moves.first() == move and moves.size == openings
  }
}

// There's none at a dead end, or once dinner is made.
fn hint_for(game: Game) -> Hint? {
  spec here = layout_of(game.as_opened.shelves)
  spec dinner = game.puzzle.dinner
  claim (result is none) == (game.is_won() or is_hopeless(here, dinner))
  claim if result is some(hint) {
    left = hint.openings - game.moves.size
    if hint.dish is some(dish) {
      any spot: Spot {
        game.as_opened.has_dish_at(spot)
          and game.as_opened.shelves[spot.level][spot.at] == dish
          and is_best_move(here, :uncook(spot), dinner, left)
      }
    } else {
      is_best_move(here, :just_shut, dinner, left)
    }
  }

  claim if result is some(hint) { (hint.back_to is none) == (hint.openings <= game.puzzle.par) }
  claim if result is some(hint) and hint.back_to is some(back) {
    0 <= back <= game.moves.size and every place in 1..=game.moves.size {
      can_finish(game.puzzle, game.moves, place, game.puzzle.par) == (place <= back)
    }
  }

  // The way back to par does go back, and par is possible from where it lands, even if that's
  // Start.
  claim if result is some(hint)
      and hint.back_to is some(back)
      and is_par(game.puzzle.start(), dinner, game.puzzle.par) {
    back < game.moves.size and can_finish(game.puzzle, game.moves, back, game.puzzle.par)
  }

  if game.is_won() { return none }
  moves = try solve(game.as_opened, game.puzzle.dinner)
  var hint = Hint { dish: none, openings: game.openings() + moves.size }
  if moves[0] is :uncook(spot) { hint.dish = game.as_opened.item_at(spot) }
  par = game.puzzle.par
  if hint.openings > par { hint.back_to = last_to_finish(game.puzzle, game.moves, par) }
  hint
}
