import ./sketches { fridge_of }

fn uncook_at(level: Int, at: Int) -> Move { :uncook(Spot { level, at }) }

test "a dinner that's already there takes no moves" {
  expect solve(fridge_of("soup / egg / egg"), [:soup]) is some([])
}

test "a dish inside a dish takes two openings to get into" {
  moves = solve(fridge_of("egg / flour spaghetti / egg"), [:bread])
  expect moves == some([uncook_at(1, 1), uncook_at(1, 1)])
}

test "sometimes the best move is just to shut the door" {
  expect solve(fridge_of("tomato milk / egg / egg"), [:soup]) is some([:just_shut])
}

test "ingredients that a jar keeps apart never make dinner" {
  expect solve(fridge_of("soup pickles berry / egg / egg"), [:shake]) is none
}
