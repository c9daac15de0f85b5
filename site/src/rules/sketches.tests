// Tests write a fridge as one line, such as "pancake egg / milk /", from the top shelf down.
import ./cooking { Item }
import ./food { Food }
import ./fridge { Fridge }

pub fn fridge_of(sketch: Str) -> Fridge {
  Fridge(sketch.split('/').list().map(row => foods_of(row)))
}

pub fn foods_of(names: Str) -> List<Food> {
  names.words().list().map(name => Food.from_name(name) else panic("no such food"))
}

pub fn sketch_of(fridge: Fridge) -> Text {
  fridge.shelves.map(shelf => names_of(shelf)).join(" / ").trim()
}

pub fn names_of(items: [Item]) -> Text { items.map(item => item.food.name).join(" ") }
