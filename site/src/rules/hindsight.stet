// What can be said of each place in a night's log. Start is place 0, and each entry's number is the
// place just after its opening.
import ./food { Food }
import ./fridge { Fridge }
import ./game { Puzzle }
import ./moves { Move, after_moves, dish_at, layout_of }
import ./solver { after }

spec fn layout_at(puzzle: Puzzle, log: [Move], place: Int) -> [[Food]] {
  require 0 <= place <= log.size

  after_moves(puzzle.start(), log[..place])
}

// The fridge at each place.
fn fridges_along(puzzle: Puzzle, log: [Move]) -> List<Fridge> {
  claim result.size == log.size + 1
  claim every place, fridge in result {
    fridge.has_no_marks() and layout_of(fridge.shelves) == layout_at(puzzle, log, place)
  }

  var fridges: List<Fridge> = [puzzle.fridge]
  for place, move in log { fridges.push(after(fridges[place], move)) }
  fridges
}

// The dish that came apart in each opening, or none if the door was just shut.
pub fn dishes_taken(puzzle: Puzzle, log: [Move]) -> List<Food?> {
  claim result.size == log.size
  claim every place, move in log {
    result[place] == if move is :uncook(spot) { dish_at(layout_at(puzzle, log, place), spot) } else { none }
  }

  fridges = fridges_along(puzzle, log)
  List.filled_by(log.size, place => {
    :uncook(spot) = log[place] else return none
    some(fridges[place].item_at(spot).food)
  })
}
