// What moves do to the foods on the shelves, which is all that a dinner or a par depends on. The
// game and the solver are each proved to follow this, so what the solver finds holds for a player.
import json { Json }
import ./cooking { Item, Run, can_cook, fully_cooked, winner, wins, with_dish }
import ./food { Food }
import ./fridge { Fridge, Spot, at_rest, pieces_of, shelf_count, unmarked, with_pieces }

pub type Move = uncook(Spot) | just_shut
pub Move is Json

// A layout has each shelf's foods from left to right.
pub spec fn layout_of(shelves: [[Item]]) -> [[Food]] {
  shelves.map(shelf => shelf.map(item => item.food))
}

pub spec fn foods_in(items: [Item]) -> [Food] { items.map(item => item.food) }

spec fn shelves_of(layout: [[Food]]) -> [[Item]] {
  layout.map(row => row.map(food => Item { id: 0, food }))
}

pub spec fn dish_at(layout: [[Food]], spot: Spot) -> Food? {
  if layout.size != shelf_count { return none }
  food = try layout[spot.level].get(spot.at)
  if food.is_dish() { food } else { none }
}

// Picking a spot that has no dish is the same as just shutting the door.
pub spec fn after_move(layout: [[Food]], move: Move) -> [[Food]] {
  opaque

  layout_of(opened(layout, move).map(shelf => fully_cooked(shelf)))
}

spec fn opened(layout: [[Food]], move: Move) -> [[Item]] {
  if move is :uncook(spot) and dish_at(layout, spot) is some(dish) {
    at_rest(with_pieces(shelves_of(layout), spot, nameless(pieces_of(dish, 0)))).0
  } else {
    shelves_of(layout)
  }
}

pub spec fn after_moves(start: [[Food]], moves: [Move]) -> [[Food]] {
  last = moves.last() else return start
  after_move(after_moves(start, moves[..moves.size - 1]), last)
}

pub proof fn moves_join(start: [[Food]], first: [Move], then: [Move]) {
  decreases then.size
  claim after_moves(after_moves(start, first), then) == after_moves(start, first + then)

  if not then.is_empty() { moves_join(start, first, then[..then.size - 1]) }
}

// What a move tips into the drawer, in the drawer's order.
pub spec fn lost_by(layout: [[Food]], move: Move) -> [Food] {
  opaque

  if move is :uncook(spot) and dish_at(layout, spot) is some(dish) {
    foods_in(at_rest(with_pieces(shelves_of(layout), spot, nameless(pieces_of(dish, 0)))).1)
  } else {
    []
  }
}

pub spec fn lost_by_all(start: [[Food]], moves: [Move]) -> [Food] {
  last = moves.last() else return []
  earlier = moves[..moves.size - 1]
  lost_by(after_moves(start, earlier), last) + lost_by_all(start, earlier)
}

pub spec fn serves(layout: [[Food]], dinner: [Food]) -> Bool {
  every dish in dinner {
    any row in layout { row.has(dish) }
  }
}

pub spec fn makes_dinner(start: [[Food]], moves: [Move], dinner: [Food]) -> Bool {
  serves(after_moves(start, moves), dinner)
}

// A move has to come before dinner is made, and has to pick a dish or let something cook.
pub spec fn is_allowed(layout: [[Food]], move: Move, dinner: [Food]) -> Bool {
  not serves(layout, dinner) and match move {
    :uncook(spot) => dish_at(layout, spot) is not none
    :just_shut => can_cook_in(layout)
  }
}

pub spec fn can_cook_in(layout: [[Food]]) -> Bool {
  opaque

  any shelf in shelves_of(layout) { winner(shelf) is not none }
}

pub spec fn is_legal(start: [[Food]], moves: [Move], dinner: [Food]) -> Bool {
  every at in 0..moves.size {
    is_allowed(after_moves(start, moves[..at]), moves[at], dinner)
  }
}

pub proof fn one_more_move(start: [[Food]], moves: [Move], move: Move, dinner: [Food]) {
  require is_legal(start, moves, dinner) and is_allowed(after_moves(start, moves), move, dinner)
  claim is_legal(start, moves + [move], dinner)
}

// Any moves at all. A claim about every List only covers those that would fit in memory, and two of
// them joined might not.
pub spec data Series { moves: [Move] }

pub spec fn is_shortest(start: [[Food]], moves: [Move], dinner: [Food]) -> Bool {
  makes_dinner(start, moves, dinner) and every other: Series {
    if makes_dinner(start, other.moves, dinner) { moves.size <= other.moves.size }
  }
}

pub spec fn is_par(start: [[Food]], dinner: [Food], openings: Int) -> Bool {
  any moves: List<Move> { is_shortest(start, moves, dinner) and moves.size == openings }
}

pub spec fn is_hopeless(start: [[Food]], dinner: [Food]) -> Bool {
  every series: Series { not makes_dinner(start, series.moves, dinner) }
}

// A real move does what `after_move` says, whatever ids its items have and whatever is in the
// drawer.
pub proof fn only_foods_matter(before: Fridge, move: Move, open: Fridge, after: Fridge) {
  require before.has_no_marks()
  require match move {
    :uncook(spot) => before.has_dish_at(spot) and open.is_uncooked_from(before, spot)
    :just_shut => open.shelves == before.shelves
  }

  require every level in 0..shelf_count {
    after.shelves[level] == unmarked(fully_cooked(open.shelves[level]))
  }

  claim layout_of(after.shelves) == after_move(layout_of(before.shelves), move)

  layout = layout_of(before.shelves)
  if move is :uncook(spot) { uncooking_ignores_ids(before, spot, open) }
  prove every level in 0..shelf_count {
    opened(layout, move)[level] == nameless(open.shelves[level])
  }

  unfold after_move(layout, move)
  prove every level in 0..shelf_count {
    layout_of(after.shelves)[level] == after_move(layout, move)[level]
  } by {
    cooking_ignores_ids(open.shelves[level])
  }
}

// So does what falls into the drawer.
pub proof fn only_foods_fall(before: Fridge, move: Move, open: Fridge) {
  require before.has_no_marks()
  require match move {
    :uncook(spot) => before.has_dish_at(spot) and open.is_uncooked_from(before, spot)
    :just_shut => open.drawer == before.drawer
  }

  claim foods_in(open.drawer) == lost_by(layout_of(before.shelves), move) + foods_in(before.drawer)

  if move is :uncook(spot) { uncooking_ignores_ids(before, spot, open) }
}

// Between moves, the foods alone decide whether anything would cook.
pub proof fn only_foods_cook(fridge: Fridge) {
  require fridge.has_no_marks()
  claim can_cook_in(layout_of(fridge.shelves))
    == any shelf in fridge.shelves { winner(shelf) is not none }

  layout = layout_of(fridge.shelves)
  prove every level in 0..shelf_count {
    winner(shelves_of(layout)[level]) == winner(fridge.shelves[level])
  } by {
    prove shelves_of(layout)[level] == nameless(fridge.shelves[level])
    winner_ignores_ids(fridge.shelves[level])
  }
}

// The same items, with their ids rubbed out.
spec fn nameless(items: [Item]) -> [Item] { items.map(item => Item { ..item, id: 0 }) }

// When a dish comes apart in a layout, everything lands where it does in the real fridge.
proof fn uncooking_ignores_ids(before: Fridge, spot: Spot, open: Fridge) {
  require before.has_no_marks() and before.has_dish_at(spot)
  require open.is_uncooked_from(before, spot)

  spec layout = layout_of(before.shelves)
  spec dish = before.shelves[spot.level][spot.at].food
  spec crowded = with_pieces(shelves_of(layout), spot, nameless(pieces_of(dish, 0)))
  claim dish_at(layout, spot) == dish
  claim every level in 0..shelf_count { at_rest(crowded).0[level] == nameless(open.shelves[level]) }
  claim foods_in(open.drawer) == foods_in(at_rest(crowded).1) + foods_in(before.drawer)

  prove every level in 0..shelf_count {
    shelves_of(layout)[level] == nameless(before.shelves[level])
  }

  shoving_ignores_ids(with_pieces(before.shelves, spot, before.pieces_at(spot)), crowded)
}

proof fn shoving_ignores_ids(rows: [[Item]], others: [[Item]]) {
  require rows.size == shelf_count and others.size == shelf_count
  require every level in 0..shelf_count { others[level] == nameless(rows[level]) }
  claim at_rest(others).0[0] == nameless(at_rest(rows).0[0])
  claim at_rest(others).0[1] == nameless(at_rest(rows).0[1])
  claim at_rest(others).0[2] == nameless(at_rest(rows).0[2])
  claim at_rest(others).1 == nameless(at_rest(rows).1)
}

proof fn cooking_ignores_ids(items: [Item]) {
  decreases items.size
  claim fully_cooked(nameless(items)) == nameless(fully_cooked(items))

  winner_ignores_ids(items)
  if winner(items) is some(run) { cooking_ignores_ids(with_dish(items, run)) }
}

proof fn winner_ignores_ids(items: [Item]) {
  claim winner(nameless(items)) == winner(items)

  prove every run: Run { can_cook(nameless(items), run) == can_cook(items, run) } by {
    if run.from < run.to <= items.size {
      parts = items[run.from..run.to]
      prove nameless(items)[run.from..run.to] == nameless(parts)
      prove nameless(parts).map(item => item.food) == parts.map(item => item.food)
    }
  }

  prove every run: Run { wins(nameless(items), run) == wins(items, run) }
}
