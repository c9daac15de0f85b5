// Breaks a move into beats, so that the player can watch each shove and each dish in its turn.
import ./rules/cooking { Item }
import ./rules/fridge { Fridge }
import ./scene { Prop, Scene, scene_of }

pub table Cue | length: Duration {
  split       | 200ms
  slide       | 190ms
  tumble      | 320ms
  slam        | 450ms
  simmer      | 450ms
  melt        | 180ms
  ding        | 480ms
}

pub data Beat { cue: Cue, scene: Scene }

// The pieces start where the dish stood, and everything then moves one place at a time.
pub fn spreading_beats(before: Fridge, dish: Item, after: Fridge) -> List<Beat> {
  starts = Map.of(scene_of(before).props, prop => (prop.item.id, prop.place))
  var beats = List<Beat>()
  for shoves_left in reverse 0..dish.food.recipe.size {
    var scene = scene_of(after)
    for edit prop in scene.props {
      start = starts.get(prop.item.id) else starts[dish.id]
      prop.place = max(start, prop.place - shoves_left)
    }

    cue = if beats.last() is some(last) { shove_cue(last.scene, scene) } else { Cue.split }
    beats.push(Beat { cue, scene })
  }

  beats
}

fn shove_cue(before: Scene, after: Scene) -> Cue {
  if before.props.map(prop => prop.level()) == after.props.map(prop => prop.level()) {
    :slide
  } else {
    :tumble
  }
}

pub fn cooking_beats(take fridge: Fridge) -> List<Beat> {
  claim terminates

  var beats: List<Beat> = [Beat { cue: :slam, scene: scene_of(fridge, is_shut: true) }]
  while fridge.next_cooking() is some(next) {
    decreases fridge.shelves.sum(shelf => shelf.size)

    simmering = heated(scene_of(fridge, is_shut: true), fridge.parts_of(next))
    _ = fridge.cook_next()
    beats.push(Beat { cue: :simmer, scene: simmering })
    beats.push(Beat { cue: :melt, scene: melted(simmering) })
    beats.push(Beat { cue: :ding, scene: scene_of(fridge, is_shut: true) })
  }

  beats
}

fn heated(take scene: Scene, parts: [Item]) -> Scene {
  for edit prop in scene.props {
    if parts.has(prop.item) { prop.heat = :simmering }
  }

  scene
}

// The parts run together at the one nearest the wall, which is where their dish will stand.
fn melted(take scene: Scene) -> Scene {
  place =
    scene.props.first_where(prop => prop.heat == :simmering)?.place else panic("a dish has parts")
  for edit prop in scene.props {
    if prop.heat == :simmering { prop = Prop { item: prop.item, place, heat: :melting } }
  }

  scene
}
