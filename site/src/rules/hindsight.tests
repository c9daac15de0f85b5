import ./plain { fewest_openings }
import ./random_games { wander }

test "the dead ends are just the places where a plain search finds no dinner" (seed: u32) {
  set_time_limit(5m)
  (game, layouts) = wander(seed)
  last = last_hope_in(game.puzzle, game.moves)
  for place, layout in layouts {
    expect (place > last) == (fewest_openings(layout, game.puzzle.dinner) is none)
  }
}
