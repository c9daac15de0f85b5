import ./solver { solve }

test "a potluck asks for two new dishes, which take its par and no fewer" {
  set_time_limit(120s)
  puzzle = potluck_night(each(1..=100)).puzzle()
  expect 3 <= puzzle.par <= 5 and Set.of(puzzle.dinner).size == 2
  expect solve(puzzle.fridge, puzzle.dinner)?.size == puzzle.par
  expect not puzzle.fridge.items().any(item => puzzle.dinner.has(item.food))
}
