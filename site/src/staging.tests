import ./rules/fridge { Spot }
import ./rules/sketches { fridge_of }

test "a shove travels one place a beat, and reaches the next shelf only when something falls" {
  before = fridge_of("pancake pickles mustard berry / cheese / egg")
  var after = copy before
  after.uncook(Spot { level: 0, at: 0 })
  beats = spreading_beats(before, before.shelves[0][0], after)
  expect beats.map(beat => beat.cue) == [:split, :slide, :tumble]
  places = beats.map(beat => beat.scene.props.map(prop => prop.place))
  expect places[0] == [0, 0, 0, 1, 2, 3, 5, 10]
  expect places[1] == [0, 0, 1, 2, 3, 4, 5, 10]
  expect places[2] == [0, 1, 2, 3, 4, 5, 6, 10]
}

test "parts melt together where their dish will stand" {
  beats = cooking_beats(fridge_of(" / berry egg cheese pickles / "))
  expect beats.map(beat => beat.cue) == [:slam, :simmer, :melt, :ding]
  expect beats[1].scene.props.map(prop => prop.heat) == [:cold, :simmering, :simmering, :cold]
  expect beats[2].scene.props.map(prop => prop.place) == [5, 6, 6, 8]
  expect beats[3].scene.props.map(prop => prop.item.food) == [:pickles, :omelet, :berry]
}
