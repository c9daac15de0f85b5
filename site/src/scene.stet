// Where each item stands in the picture of the fridge.
import ./rules/cooking { Item }
import ./rules/fridge { Fridge, from_wall, shelf_count, shelf_width, tips_to_the_right }

pub const picture_width = 660
pub const picture_height = 740
pub const cell_width = 96

const left_margin = 42
const drawer_floor = 676

// Places are numbered along the way that a shove travels. Those from this one on are in the drawer.
const first_drawer_place = shelf_count * shelf_width

pub type Heat = cold | simmering | melting

pub data Prop { item: Item, place: Int, heat: Heat = :cold }

pub fn Prop.is_in_drawer(self) -> Bool { @place >= first_drawer_place }

pub fn Prop.level(self) -> Int { min(@place / shelf_width, shelf_count) }

pub data Scene { props: List<Prop>, is_shut: Bool = false }

pub fn scene_of(fridge: Fridge, is_shut: Bool = false) -> Scene {
  var props = List<Prop>()
  for level, shelf in fridge.shelves {
    for steps, item in from_wall(shelf, level) {
      props.push(Prop { item, place: level * shelf_width + steps })
    }
  }

  for steps, item in fridge.drawer { props.push(Prop { item, place: first_drawer_place + steps }) }
  Scene { props, is_shut }
}

// Each row from the left, from the top shelf down to the drawer. The props themselves are in the
// order that a shove travels.
pub fn Scene.in_reading_order(self) -> List<Prop> {
  var props = List<Prop>()
  for level in 0..=shelf_count {
    row = @props.filter(prop => prop.level() == level)
    props.append(if tips_to_the_right(level) { row } else { row.reversed() })
  }

  props
}

// The height of a shelf's surface, from the top of the picture.
pub fn shelf_y(level: Int) -> Int { 226 + 160 * level }

// The left edge of a place on a shelf. The fridge is one cell wider than a shelf, which leaves a
// gap to fall through.
pub fn shelf_x(place: Int) -> Int {
  steps = place % shelf_width
  column = if tips_to_the_right(place / shelf_width) { steps } else { shelf_width - steps }
  left_margin + column * cell_width
}

// A prop's bottom left corner. The drawer's props overlap as much as it takes to fit them all.
pub fn Scene.corner_of(self, prop: Prop) -> (Int, Int) {
  if not prop.is_in_drawer() { return (shelf_x(prop.place), shelf_y(prop.level())) }
  room = shelf_width * cell_width
  spacing = min(62, room / @props.count(other => other.is_in_drawer()))
  (left_margin + room - (prop.place - first_drawer_place) * spacing, drawer_floor)
}
