// Looks through everything that a fridge can become, one opening deeper at a time.
import ./food { Food }
import ./fridge { Fridge, Spot }
import ./game { has_dinner }
import ./moves {
  Move, Series, after_move, after_moves, dish_at, is_hopeless, is_shortest, layout_of,
  only_foods_matter, serves,
}

// A fridge, and one of the shortest ways to it.
pub data Route { fridge: Fridge, moves: List<Move> = [] }

pub spec fn Route.layout(self) -> [[Food]] { layout_of(@fridge.shelves) }

pub spec fn Route.is_from(self, start: [[Food]], depth: Int) -> Bool {
  @fridge.has_no_marks()
    and @moves.size == depth
    and @layout() == after_moves(start, @moves)
    and if @moves.first() is some(:uncook(spot)) { dish_at(start, spot) is not none }
}

pub spec fn layouts_of(routes: [Route]) -> [[[Food]]] { routes.map(route => route.layout()) }

// `frontier` has each fridge that takes exactly as many openings as the search has gone deep.
// For the proof, `start` is the layout that it began with, and `passed` has those of all the
// earlier frontiers.
pub type Search {
  pub readonly frontier: List<Route>,
  seen: Set<List<List<Food>>>,
  pub readonly depth: Size = 0,
  pub readonly start: ProofOnly<List<List<Food>>>,
  pub readonly passed: ProofOnly<List<List<List<Food>>>> = proof_only([]),
}
  claim every route in @frontier { route.is_from(@start, @depth) }
  claim every layout in @seen { (@passed + layouts_of(@frontier)).has(layout) }
  // Nothing has been overlooked.
  claim (@passed + layouts_of(@frontier)).has(@start)
  claim leads_only_to(@passed, @passed + layouts_of(@frontier))
  claim every series: Series {
    if series.moves.size < @depth { @passed.has(after_moves(@start, series.moves)) }
  }

spec fn leads_only_to(layouts: [[[Food]]], known: [[[Food]]]) -> Bool {
  every layout in layouts {
    every move: Move { known.has(after_move(layout, move)) }
  }
}

pub fn Search.new(fridge: Fridge) -> Search {
  proved require fridge.has_no_marks()
  claim result.start == layout_of(fridge.shelves) and result.passed.is_empty()

  Search {
    frontier: [Route { fridge }],
    seen: Set.of([fridge.foods()]),
    start: proof_only(layout_of(fridge.shelves)),
  }
}

pub fn Search.deepen(edit self) {
  claim @start == old @start and @passed == old @passed + layouts_of(old @frontier)

  proof nothing_is_missed(self)
  @passed = proof_only(@passed + layouts_of(@frontier))
  routes = replace(edit @frontier, [])
  for at, route in routes {
    invariant every next in @frontier { next.is_from(@start, @depth + 1) }
    invariant every layout in @seen { (@passed + layouts_of(@frontier)).has(layout) }
    invariant leads_only_to(old @passed + layouts_of(routes[..at]), @passed + layouts_of(@frontier))

    moves = moves_in(route.fridge)
    for tried, move in moves {
      invariant every next in @frontier { next.is_from(@start, @depth + 1) }
      invariant every layout in @seen { (@passed + layouts_of(@frontier)).has(layout) }
      invariant leads_only_to(
        old @passed + layouts_of(routes[..at]),
        @passed + layouts_of(@frontier),
      )
      invariant every earlier in moves[..tried] {
        (@passed + layouts_of(@frontier)).has(after_move(route.layout(), earlier))
      }

      fridge = after(route.fridge, move)
      if @seen.add(fridge.foods()) {
        @frontier.push(Route { fridge, moves: route.moves + [move] })
      }
    }
  }

  @depth += 1
}

// The search has met whatever as many moves as its depth lead to. Once its frontier is empty, it
// has met whatever any number of them do.
proof fn nothing_is_missed(search: Search) {
  claim every series: Series { is_met_if_in_reach(search, series.moves) }

  prove every series: Series { is_met_if_in_reach(search, series.moves) } by {
    is_not_missed(search, series.moves)
  }
}

spec fn is_met_if_in_reach(search: Search, moves: [Move]) -> Bool {
  if moves.size <= search.depth or search.frontier.is_empty() {
    (search.passed + layouts_of(search.frontier)).has(after_moves(search.start, moves))
  }
}

proof fn is_not_missed(search: Search, moves: [Move]) {
  decreases moves.size
  claim is_met_if_in_reach(search, moves)

  if not moves.is_empty() { is_not_missed(search, moves[..moves.size - 1]) }
}

pub proof fn first_found_is_shortest(search: Search, route: Route, dinner: [Food]) {
  require search.frontier.has(route) and serves(route.layout(), dinner)
  require every layout in search.passed { not serves(layout, dinner) }
  claim is_shortest(search.start, route.moves, dinner)
}

fn moves_in(fridge: Fridge) -> List<Move> {
  claim every move: Move {
    result.has(move) == if move is :uncook(spot) { fridge.has_dish_at(spot) } else { true }
  }

  fridge.dish_spots().map(spot => Move.uncook(spot)) + [Move.just_shut]
}

pub fn after(take fridge: Fridge, move: Move) -> Fridge {
  proved require fridge.has_no_marks()
  claim result.has_no_marks()
  claim layout_of(result.shelves) == after_move(layout_of(fridge.shelves), move)

  spec before = fridge
  if move is :uncook(spot) { fridge.uncook(spot) }
  spec open = fridge
  fridge.shut_door()
  proof only_foods_matter(before, move, open, fridge)
  fridge
}

// The fewest moves that make the dinner, or none if it can't be made.
pub fn solve(fridge: Fridge, dinner: [Food]) -> List<Move>? {
  proved require fridge.has_no_marks()
  spec start = layout_of(fridge.shelves)
  claim if result is some(moves) {
    is_shortest(start, moves, dinner)
  } else {
    is_hopeless(start, dinner)
  }

  claim if result is some([:uncook(spot), ..]) { fridge.has_dish_at(spot) }

  var search = Search(fridge)
  while not search.frontier.is_empty() {
    invariant every layout in search.passed { not serves(layout, dinner) }

    if search.frontier.first_where(it => has_dinner(it.fridge, dinner)) is some(route) {
      return route.moves
    }

    search.deepen()
  }

  proof nothing_is_missed(search)
  none
}
