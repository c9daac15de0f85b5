// What can be said of each place in a night's log. Start is place 0, and each entry's number is the
// place just after its opening.
import ./food { Food }
import ./fridge { Fridge }
import ./game { Puzzle }
import ./moves {
  Move, Series, after_moves, dish_at, is_hopeless, is_par, layout_of, makes_dinner, moves_join,
}
import ./solver { after, solve }

spec fn layout_at(puzzle: Puzzle, log: [Move], place: Int) -> [[Food]] {
  require 0 <= place <= log.size

  after_moves(puzzle.start(), log[..place])
}

// The fridge at each place.
fn fridges_along(puzzle: Puzzle, log: [Move]) -> List<Fridge> {
  claim result.size == log.size + 1
  claim every place, fridge in result {
    fridge.has_no_marks() and layout_of(fridge.shelves) == layout_at(puzzle, log, place)
  }

  var fridges: List<Fridge> = [puzzle.fridge]
  for place, move in log { fridges.push(after(fridges[place], move)) }
  fridges
}

// The dish that came apart in each opening, or none if the door was just shut.
pub fn dishes_taken(puzzle: Puzzle, log: [Move]) -> List<Food?> {
  claim result.size == log.size
  claim every place, move in log {
    result[place]
      == if move is :uncook(spot) { dish_at(layout_at(puzzle, log, place), spot) } else { none }
  }

  fridges = fridges_along(puzzle, log)
  List.filled_by(log.size, place => dish_taken(fridges[place], log[place]))
}

fn dish_taken(fridge: Fridge, move: Move) -> Food? {
  claim result
    == if move is :uncook(spot) { dish_at(layout_of(fridge.shelves), spot) } else { none }

  if move is :uncook(spot) and fridge.has_dish_at(spot) { fridge.item_at(spot).food } else { none }
}

// Whether these moves make dinner from a place, and if there's a limit, in that many openings in
// all.
spec fn finishes(puzzle: Puzzle, log: [Move], place: Int, rest: Series, limit: Int?) -> Bool {
  require 0 <= place <= log.size

  makes_dinner(layout_at(puzzle, log, place), rest.moves, puzzle.dinner)
    and if limit is some(most) { place + rest.moves.size <= most }
}

pub spec fn can_finish(puzzle: Puzzle, log: [Move], place: Int, limit: Int?) -> Bool {
  require 0 <= place <= log.size

  any rest: Series { finishes(puzzle, log, place, rest, limit) }
}

// Whatever can be done from one place can be done from any before it, by making the same moves.
proof fn earlier_is_no_worse(puzzle: Puzzle, log: [Move], early: Int, late: Int, limit: Int?) {
  require 0 <= early <= late <= log.size
  claim if can_finish(puzzle, log, late, limit) { can_finish(puzzle, log, early, limit) }

  between = log[early..late]
  moves_join(puzzle.start(), log[..early], between)
  prove every rest: Series {
    if finishes(puzzle, log, late, rest, limit) { can_finish(puzzle, log, early, limit) }
  } by {
    moves_join(layout_at(puzzle, log, early), between, rest.moves)
  }
}

// How many more openings each layout needs. A long log goes round in circles, so this saves most of
// its searches.
type Needs { dinner: List<Food>, known: Map<List<List<Food>>, Int?> = Map() }
  claim every method { @dinner == old @dinner }
  claim every layout, left in @known { is_needed(layout, @dinner, left) }

spec fn is_needed(layout: [[Food]], dinner: [Food], left: Int?) -> Bool {
  if left is some(openings) {
    is_par(layout, dinner, openings)
  } else {
    is_hopeless(layout, dinner)
  }
}

fn Needs.openings_from(edit self, fridge: Fridge) -> Int? {
  proved require fridge.has_no_marks()
  claim is_needed(layout_of(fridge.shelves), @dinner, result)

  if @known.get(fridge.foods()) is some(left) { return left }
  left: Int? = solve(fridge, @dinner)?.size
  @known[fridge.foods()] = left
  left
}

// The latest entry that can be finished from, or else Start. Those all come before the others, so
// a long log takes only a few searches.
pub fn last_to_finish(puzzle: Puzzle, log: [Move], limit: Int?) -> Int {
  claim 0 <= result <= log.size
  claim every place in 1..=log.size { can_finish(puzzle, log, place, limit) == (place <= result) }

  fridges = fridges_along(puzzle, log)
  var needs = Needs { dinner: puzzle.dinner }

  // The last entry goes first, since that usually settles it.
  var good = 0, bad = log.size + 1, place = log.size
  while good + 1 < bad {
    invariant good == 0 or can_finish(puzzle, log, good, limit)
    invariant bad > log.size or not can_finish(puzzle, log, bad, limit)

    if needs.openings_from(fridges[place]) is some(left)
        and (limit is not some(most) or place + left <= most) {
      good = place
    } else {
      bad = place
    }

    place = (good + bad) / 2
  }

  prove every other in 1..=log.size {
    can_finish(puzzle, log, other, limit) == (other <= good)
  } by {
    if other <= good {
      earlier_is_no_worse(puzzle, log, other, good, limit)
    } else {
      // If this one could be finished from, so could `bad`.
      earlier_is_no_worse(puzzle, log, bad, other, limit)
    }
  }

  good
}

// The latest place from which dinner can be made. Every entry after it is a dead end.
pub fn last_hope_in(puzzle: Puzzle, log: [Move]) -> Int {
  claim 0 <= result <= log.size
  claim every place in 1..=log.size {
    is_hopeless(layout_at(puzzle, log, place), puzzle.dinner) == (place > result)
  }

  // The way back never lands on another dead end. Start isn't searched, since it has a par.
  claim if is_par(puzzle.start(), puzzle.dinner, puzzle.par) {
    not is_hopeless(layout_at(puzzle, log, result), puzzle.dinner)
  }

  last_to_finish(puzzle, log, none)
}
