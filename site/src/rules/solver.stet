// Looks through everything that a fridge can become, one opening deeper at a time.
import ./cooking { Item }
import ./food { Food }
import ./fridge { Fridge, Spot }
import ./game { has_dinner }
import ./moves { Move }

// A fridge, and one of the shortest ways to it.
pub data Route { fridge: Fridge, moves: List<Move> = [] }

// `frontier` has each fridge that takes exactly as many openings as the search has gone deep.
pub type Search { pub readonly frontier: List<Route>, seen: Set<List<List<Food>>> }

pub fn Search.new(fridge: Fridge) -> Search {
  Search { frontier: [Route { fridge }], seen: Set.of([fridge.foods()]) }
}

pub fn Search.deepen(edit self) {
  for route in replace(edit @frontier, []) {
    for move in moves_in(route.fridge) {
      fridge = after(route.fridge, move)
      if @seen.add(fridge.foods()) {
        @frontier.push(Route { fridge, moves: route.moves + [move] })
      }
    }
  }
}

fn moves_in(fridge: Fridge) -> List<Move> {
  fridge.dish_spots().map(spot => Move.uncook(spot)) + [Move.just_shut]
}

fn after(take fridge: Fridge, move: Move) -> Fridge {
  if move is :uncook(spot) { fridge.uncook(spot) }
  fridge.shut_door()
  fridge
}

// The fewest moves that make the dinner, or none if it can't be made.
pub fn solve(fridge: Fridge, dinner: [Food]) -> List<Move>? {
  var search = Search(fridge)
  while not search.frontier.is_empty() {
    if search.frontier.first_where(it => has_dinner(it.fridge, dinner)) is some(route) {
      return route.moves
    }

    search.deepen()
  }

  none
}

// `openings` is how many the dinner still needs, counting this one.
pub type Hint = uncook(dish: Item, openings: Int) | just_shut(openings: Int) | hopeless

pub fn hint_for(fridge: Fridge, dinner: [Food]) -> Hint? {
  moves = solve(fridge, dinner) else return Hint.hopeless
  match try moves.first() {
    :uncook(spot) => Hint.uncook(fridge.item_at(spot), moves.size)
    :just_shut => Hint.just_shut(moves.size)
  }
}
