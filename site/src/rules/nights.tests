import ./plain { fewest_openings }
import ./solver { solve }

test "each night can be made in its par, and no fewer" {
  set_time_limit(120s)
  puzzle = all_nights[each(0..all_nights.size)].puzzle()
  expect solve(puzzle.fridge, puzzle.dinner)?.size == puzzle.par
}

test "a plain search agrees with each night's par" {
  set_time_limit(5m)
  night = all_nights[each(0..all_nights.size)]
  expect fewest_openings(night.shelves, night.dinner) == night.par
}

test "each night starts with nothing about to cook, and none of its dinner made" {
  puzzle = all_nights[each(0..all_nights.size)].puzzle()
  expect puzzle.fridge.next_cooking() is none
  expect not puzzle.fridge.items().any(item => puzzle.dinner.has(item.food))
  expect Set.of(puzzle.dinner).size == puzzle.dinner.size
}
