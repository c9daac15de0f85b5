import ./rules/food { Food }
import ./rules/fridge { Spot }
import ./rules/random_games { random_turns }
import ./rules/sketches { fridge_of }

test "a shove travels one place a beat, and reaches the next shelf only when something falls" {
  before = fridge_of("pancake pickles mustard berry / cheese / egg")
  var after = copy before
  after.uncook(Spot { level: 0, at: 0 })
  beats = spreading_beats(before, before.shelves[0][0], after)
  expect beats.map(beat => beat.cue) == [:split, :slide, :tumble]
  places = beats.map(beat => beat.scene.props.map(prop => prop.place))
  expect places[0] == [0, 0, 0, 1, 2, 3, 5, 10]
  expect places[1] == [0, 0, 1, 2, 3, 4, 5, 10]
  expect places[2] == [0, 1, 2, 3, 4, 5, 6, 10]
}

test "parts melt together where their dish will stand" {
  beats = cooking_beats(fridge_of(" / berry egg cheese pickles / "))
  expect beats.map(beat => beat.cue) == [:slam, :simmer, :melt, :ding]
  expect beats[1].scene.props.map(prop => prop.heat) == [:cold, :simmering, :simmering, :cold]
  expect beats[2].scene.props.map(prop => prop.place) == [5, 6, 6, 8]
  expect beats[3].scene.props.map(prop => prop.item.food) == [:pickles, :omelet, :berry]
}

// The place of the thing that's `at` from the left of its shelf. The middle shelf fills from the
// right.
fn place_of(foods: [List<Food>], level: Int, at: Int) -> Int {
  5 * level + if level == 1 { foods[1].size - 1 - at } else { at }
}

// Whether a scene has each of these foods in its place, and nothing else.
fn shows(scene: Scene, foods: [List<Food>], drawer: [Food]) -> Bool {
  var wanted = Map<Int, Food>()
  for level, row in foods {
    for at, food in row { wanted[place_of(foods, level, at)] = food }
  }

  for at, food in drawer { wanted[15 + at] = food }
  scene.props.size == wanted.size
    and Map.of(scene.props, prop => (prop.place, prop.item.food)) == wanted
}

test "any shove starts from the fridge as it was, and goes a place at a time to the real result" (
  seed: u32,
) {
  for turn in random_turns(seed) {
    spot = turn.choice else continue
    dish = turn.before.item_at(spot)
    beats = spreading_beats(turn.before, dish, turn.open)
    first = beats[0].scene.props
    dish_place = place_of(turn.before.foods(), spot.level, spot.at)
    expect beats[0].cue == :split
    expect first.all(prop => prop.item.came_from is none or prop.place == dish_place)
    expect first.filter(prop => prop.item.came_from is none)
      == scene_of(turn.before).props.filter(prop => prop.item != dish)

    for at in 1..beats.size {
      (was, now) = (beats[at - 1].scene.props, beats[at].scene.props)
      expect now != was and now.map(prop => prop.item) == was.map(prop => prop.item)
      var has_fallen = false
      for i, prop in now {
        expect 0 <= prop.place - was[i].place <= 1
        if prop.place != was[i].place and prop.place is 5 | 10 | 15 { has_fallen = true }
      }

      expect beats[at].cue == if has_fallen { Cue.tumble } else { Cue.slide }
    }

    last = beats[beats.size - 1].scene
    expect last == scene_of(turn.open)
      and shows(last, turn.plain_open.foods(), turn.plain_open.drawer)
  }
}

test "any cooking is shown as the plain fridge does it, and ends on the real result" (seed: u32) {
  for turn in random_turns(seed) {
    beats = cooking_beats(turn.open)
    (events, drawer) = (turn.plain_after.events, turn.plain_after.drawer)
    var foods = turn.plain_open.foods()
    expect beats.size == 1 + 3 * events.size and beats.all(beat => beat.scene.is_shut)
    expect beats[0].cue == :slam and shows(beats[0].scene, foods, drawer)

    for at, event in events {
      [simmer, melt, ding] = beats[1 + 3 * at..4 + 3 * at] else panic("those are three beats")
      expect [simmer.cue, melt.cue, ding.cue] == [:simmer, :melt, :ding]
      part_places =
        List.filled_by(event.parts.size, i => place_of(foods, event.level, event.from + i))
      expect shows(simmer.scene, foods, drawer)
      expect simmer.scene.props.all(
        prop => prop.heat == if part_places.has(prop.place) { :simmering } else { :cold }
      )

      foods[event.level].remove_range(event.from, event.from + event.parts.size)
      foods[event.level].insert(event.from, event.dish)
      place = place_of(foods, event.level, event.from)
      expect melt.scene.props == simmer.scene.props.map(prop => if prop.heat == :cold {
        prop
      } else {
        Prop { item: prop.item, place, heat: :melting }
      })

      expect shows(ding.scene, foods, drawer) and ding.scene.props.all(prop => prop.heat == :cold)
    }

    expect beats[beats.size - 1].scene.props.map(prop => (prop.item.id, prop.item.food, prop.place))
      == scene_of(turn.after).props.map(prop => (prop.item.id, prop.item.food, prop.place))
  }
}

test "at every beat, each thing is read once, row by row and from the left" (seed: u32) {
  for turn in random_turns(seed) {
    var beats = cooking_beats(turn.open)
    if turn.choice is some(spot) {
      beats += spreading_beats(turn.before, turn.before.item_at(spot), turn.open)
    }

    for beat in beats {
      props = beat.scene.in_reading_order()
      corners = props.map(prop => beat.scene.corner_of(prop))
      expect corners == corners.sorted_by(((x, y)) => (y, x))
      expect props.map(prop => prop.item.id).sorted()
        == beat.scene.props.map(prop => prop.item.id).sorted()
    }
  }
}
