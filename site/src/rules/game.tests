import ./sketches { fridge_of, sketch_of }

fn game_of(sketch: Str, dinner: [Food]) -> Game {
  Game(Puzzle { fridge: fridge_of(sketch), dinner, par: 1 })
}

fn id_of(game: Game, food: Food) -> Int {
  game.fridge.items().first_where(item => item.food == food)?.id else panic("it isn't there")
}

test "one opening takes a dish apart and cooks the dinner, and then the game is over" {
  var game = game_of("cheese pancake / soup / egg", [:omelet])
  expect game.uncook(id_of(game, :pancake)) and not game.is_won()
  expect game.shut_door() and game.is_won() and game.openings() == 1
  expect not game.uncook(id_of(game, :soup)) and not game.shut_door()
}

test "choosing a second dish puts the first one back, even if the first had shoved it" {
  var game = game_of("pancake pickles pickles soup / egg / egg", [:cake])
  expect game.uncook(id_of(game, :pancake))
  expect game.uncook(id_of(game, :soup))
  expect sketch_of(game.fridge) == "pancake pickles pickles tomato milk / egg / egg"
}

test "a second choice's pieces have ids of their own, so the page won't take them for the first's" {
  var game = game_of("omelet / pickles / pasta", [:cake])
  expect game.uncook(id_of(game, :omelet))
  first_ids = game.fridge.shelves[0].map(piece => piece.id)
  expect game.uncook(id_of(game, :pasta))
  expect not game.fridge.shelves[2].any(piece => first_ids.has(piece.id))
}

test "a basic ingredient can't be taken apart, and nor can a piece until the next opening" {
  var game = game_of("spaghetti / egg / egg", [:cake])
  expect not game.uncook(id_of(game, :egg))
  expect game.uncook(id_of(game, :spaghetti))
  expect not game.uncook(id_of(game, :pasta))
  expect game.shut_door()
  expect game.uncook(id_of(game, :pasta))
}

test "the door shuts on an untouched fridge only if something will cook" {
  var game = game_of("pancake / egg / egg", [:cake])
  expect not game.shut_door()
  expect game.uncook(id_of(game, :pancake)) and game.shut_door()
  expect game.shut_door() and game.openings() == 2
}

test "a dinner needs all of its dishes, and one in the drawer doesn't count" {
  var game = game_of("egg / egg / cheese pancake pickles soup", [:omelet, :soup])
  expect game.uncook(id_of(game, :pancake)) and game.shut_door()
  expect has_dinner(game.fridge, [:omelet]) and not game.is_won()
}

test "only the latest restart can be taken back, without the dish that was only picked" {
  var game = game_of("pancake / soup / egg", [:cake])
  expect game.uncook(id_of(game, :pancake)) and game.shut_door()
  game.start_over()
  expect game.uncook(id_of(game, :soup)) and game.shut_door()
  expect game.uncook(id_of(game, :pancake))
  game.start_over()

  var seen = List<Text>()
  while game.can_take_back() {
    game.take_back()
    seen.push(sketch_of(game.fridge))
  }

  expect seen == ["pancake / tomato milk / egg", "pancake / soup / egg"]
}

test "a restart after dinner leaves nothing to take back, even of an earlier restart" {
  var game = game_of("cheese pancake / soup / egg", [:omelet])
  for food in [Food.soup, :pancake] {
    expect game.uncook(id_of(game, food)) and game.shut_door()
    game.start_over()
    expect game.can_take_back() == (food == :soup)
  }
}

test "every opening of a long game can be taken back" {
  var game = game_of("soup / egg / egg", [:cake])
  for _ in 0..600 {
    expect game.uncook(id_of(game, :soup)) and game.shut_door() and game.shut_door()
  }

  for _ in 0..1200 { game.take_back() }
  expect game.openings() == 0 and not game.can_take_back()
}

fn play(edit game: Game, food: Food) { expect game.uncook(id_of(game, food)) and game.shut_door() }

test "the next faded entry's move keeps the rest, but its twin in another spot replaces them" {
  var game = game_of("soup pickles soup / bread / egg", [:cake])
  for food in [Food.soup, :bread] { play(edit game, food) }
  expect game.shut_door()
  log = game.all_moves()
  game.go_to(0)
  at = each(0, 2)
  expect game.uncook(game.fridge.shelves[0][at].id) and game.later == log
  expect game.shut_door() and game.later == if at == 0 { log[1..] } else { [] }
}

test "shutting the door on an untouched fridge keeps the rest if that's the next entry" {
  var game = game_of("soup / bread / egg", [:cake])
  play(edit game, :soup)
  expect game.shut_door()
  play(edit game, :bread)
  game.go_to(1)
  expect game.shut_door() and game.later.size == 1
}

test "taking back a restart brings back the log and the place, until the door next shuts" {
  var game = game_of("pancake / soup / bread", [:cake])
  for food in [Food.pancake, :soup] { play(edit game, food) }
  game.go_to(each(0..=2))
  before = copy game
  game.start_over()
  expect not game.logbook().has_moves() and not game.shut_door()
  expect game.uncook(id_of(game, :bread))
  has_shut = each(false, true) and game.shut_door()
  for _ in 0..2 { game.take_back() }
  if has_shut {
    expect game.later == [:uncook(Spot { level: 2, at: 0 })] and not game.can_take_back()
  } else {
    expect game == before
  }
}
