import ./fridge { Spot }
import ./sketches { fridge_of }

test "a stocktake counts inside dishes, inside their dishes, and in the drawer" {
  var fridge = fridge_of("sandwich / flour / pancake pickles pickles egg")
  fridge.uncook(Spot { level: 2, at: 0 })
  expect fridge.drawer.size == 1
  counts = stocktake(fridge).map((food, count) => "{count} {food.name}")
  expect counts == ["2 egg", "1 milk", "4 flour", "1 cheese", "2 pickles"]
}

test "a dish is possible only if there's enough of each ingredient" {
  expect possible_dishes(fridge_of("flour / cheese / egg")) == [:omelet, :pasta]
  expect possible_dishes(fridge_of("pasta / cheese / flour"))
    == [:omelet, :pasta, :bread, :sandwich]
}
