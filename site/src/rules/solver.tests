import ./nights { all_nights }
import ./sketches { fridge_of }

fn uncook_at(level: Int, at: Int) -> Move { :uncook(Spot { level, at }) }

test "a dinner that's already there takes no moves" {
  expect solve(fridge_of("soup / egg / egg"), [:soup]) is some([])
}

test "a dish inside a dish takes two openings to get into" {
  moves = solve(fridge_of("egg / flour spaghetti / egg"), [:bread])
  expect moves == some([uncook_at(1, 1), uncook_at(1, 1)])
}

test "sometimes the best move is just to shut the door" {
  expect solve(fridge_of("tomato milk / egg / egg"), [:soup]) is some([:just_shut])
}

test "ingredients that a jar keeps apart never make dinner" {
  expect solve(fridge_of("soup pickles berry / egg / egg"), [:shake]) is none
}

// A hint's search holds up the page, and nothing proves how soon it ends. Wherever the player has
// got to, it looks through only some of these fridges.
test "no planned night can become more than a thousand different fridges" {
  set_time_limit(120s)
  night = all_nights[each(0..all_nights.size)]
  var search = Search(night.puzzle().fridge), fridges = 0
  while not search.frontier.is_empty() {
    fridges += search.frontier.size
    expect fridges <= 1000
    search.deepen()
  }
}
