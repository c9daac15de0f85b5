import codec
import sha256
import ./plain { fewest_openings }
import ./sketches { sketch_of }
import ./solver { solve }

test "a potluck asks for two new dishes, which take its par and no fewer" {
  set_time_limit(120s)
  puzzle = potluck_night(each(1..=100)).puzzle()
  expect 3 <= puzzle.par <= 5 and Set.of(puzzle.dinner).size == 2
  expect solve(puzzle.fridge, puzzle.dinner)?.size == puzzle.par
  expect not puzzle.fridge.items().any(item => puzzle.dinner.has(item.food))
}

test "a plain search agrees with any potluck's par" (seed: u32) {
  set_time_limit(5m)
  night = potluck_night(Int(seed) % 99_999 + 1)
  expect fewest_openings(night.shelves, night.dinner) == night.par
}

// All that a potluck's address decides.
fn summary_of(number: Int) -> Text {
  puzzle = potluck_night(number).puzzle()
  dinner = puzzle.dinner.map(dish => dish.name).join(" and ")
  "{dinner} in {puzzle.par}\n{sketch_of(puzzle.fridge)}"
}

// People have shared these addresses. If one of the next two tests fails, a change to the
// generator, the recipes, the rules or the order of the search has given their links other puzzles.
// Give the new puzzles new addresses, and leave these answers as they are.
test summary_of {
  1      => """
    shake and bread in 3
    cheese pancake pickles pasta flour / berry cake spaghetti berry / mustard tomato omelet
    """
  2      => """
    pancake and omelet in 3
    pasta cheese cheese soup mustard / berry pickles salad shake / milk milk macaroni
    """
  99_999 => """
    pizza and macaroni in 4
    salad cake berry pasta omelet / egg mustard tomato egg / pickles sandwich milk
    """
}

test "a hundred addresses from across the range show what they always have" {
  set_time_limit(120s)
  summaries = List.filled_by(100, at => summary_of(7 + at * 1009))
  expect codec.hex(sha256.sha256(summaries.join("\n")))
    == "098dad106af4c7c354a7622125d9658c5daee46483e6fd81e0164e3ad8b9915a"
}
