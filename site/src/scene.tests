import ./rules/sketches { fridge_of }

test "items rest against the wall that their shelf hangs from" {
  scene = scene_of(fridge_of("egg milk / berry tomato / flour"))
  expect scene.props.map(prop => prop.item.food) == [:egg, :milk, :tomato, :berry, :flour]
  expect scene.props.map(prop => scene.corner_of(prop))
    == [(42, 226), (138, 226), (522, 386), (426, 386), (42, 546)]
}

test "a crowded drawer stays inside the fridge" {
  var fridge =
    fridge_of("cake cake cake cake cake / cake cake cake cake cake / cake cake cake cake cake")
  while fridge.dish_spots().last() is some(spot) { fridge.uncook(spot) }
  expect fridge.drawer.size > 20
  scene = scene_of(fridge)
  for prop in scene.props { expect 42 <= scene.corner_of(prop).0 <= 522 }
}
