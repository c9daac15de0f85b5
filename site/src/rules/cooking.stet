// Which neighbors on a shelf cook when the door shuts, and what that leaves.
import ./food { Food, amount_in, dish_holds_its_parts, dish_made_of }

// `came_from` is the dish that this was part of when the door opened, if it has been taken apart.
// The id tells twins apart. A pick and a hint go by it, and the page follows it as the item moves.
pub data Item { key id: Int, food: Food, came_from: Food? = none }

// The neighbors from position `from` up to `to`, and the dish that they would make.
pub data Run { from: Size, to: Size, dish: Food }

pub fn Run.size(self) -> Int { @to - @from }

// How many of a basic ingredient these items hold, including those inside dishes.
pub spec fn amount_among(items: [Item], basic: Food) -> Int {
  items.sum(item => amount_in(item.food, basic))
}

pub spec fn uses_of(items: [Item], id: Int) -> Int { items.count(item => item.id == id) }

// Neighbors can cook if they make up a recipe, unless they're the very pieces that the dish was
// just taken apart into.
pub spec fn can_make(neighbors: [Item], dish: Food) -> Bool {
  dish.is_dish()
    and is_permutation(neighbors.map(item => item.food), dish.recipe)
    and not neighbors.all(item => item.came_from == dish)
}

pub spec fn can_cook(items: [Item], run: Run) -> Bool {
  run.from < run.to <= items.size and can_make(items[run.from..run.to], run.dish)
}

// A run wins if nothing that could cook is longer, or as long and further left.
pub spec fn wins(items: [Item], run: Run) -> Bool {
  can_cook(items, run) and every rival: Run {
    if can_cook(items, rival) {
      run.size() > rival.size() or (run.size() == rival.size() and run.from <= rival.from)
    }
  }
}

// The run that wins, found by trying them all.
pub spec fn winner(items: [Item]) -> Run? {
  opaque

  claim if result is some(run) { wins(items, run) }
  claim if result is none {
    every run: Run { not wins(items, run) }
  }

  for to in 0..min(items.size, Size.largest()) + 1 {
    invariant every run: Run {
      if run.to < to { not wins(items, run) }
    }

    for from in 0..to {
      invariant every run: Run {
        if run.to == to and run.from < from { not wins(items, run) }
      }

      if Food.all.first_where(it => wins(items, Run { from, to, dish: it })) is some(dish) {
        return Run { from, to, dish }
      }
    }
  }

  none
}

// The shelf with a run's dish in place of its parts. The dish is new, so it has no mark.
pub spec fn with_dish(items: [Item], run: Run) -> [Item] {
  require run.from < run.to <= items.size

  items[..run.from] + [Item { id: items[run.from].id, food: run.dish }] + items[run.to..]
}

// What a shelf comes to if its winner cooks, again and again, until there's none.
pub spec fn fully_cooked(items: [Item]) -> [Item] {
  decreases items.size

  run = winner(items) else return items
  fully_cooked(with_dish(items, run))
}

// The parts and the dish of each step of that cooking.
pub spec fn steps_on(items: [Item]) -> [([Food], Food)] {
  decreases items.size

  run = winner(items) else return []
  [(items[run.from..run.to].map(item => item.food), run.dish)] + steps_on(with_dish(items, run))
}

// Whether any step of that cooking makes this dish wholly from the pieces that have these ids. It
// goes by who the pieces are, and not by their marks. A piece that has cooked is used up, though
// its dish may carry on its id.
pub spec fn re_forms(items: [Item], dish: Food, piece_ids: [Int]) -> Bool {
  decreases items.size

  run = winner(items) else return false
  parts = items[run.from..run.to]
  (run.dish == dish and parts.all(part => piece_ids.has(part.id)))
    or re_forms(with_dish(items, run), dish, piece_ids.filter(id => id != parts[0].id))
}

pub proof fn marked_pieces_never_re_form(items: [Item], dish: Food, piece_ids: [Int]) {
  require every item in items {
    if piece_ids.has(item.id) { item.came_from == dish }
  }

  decreases items.size
  claim not re_forms(items, dish, piece_ids)

  if winner(items) is some(run) {
    marked_pieces_never_re_form(
      with_dish(items, run),
      dish,
      piece_ids.filter(id => id != items[run.from].id),
    )
  }
}

pub fn dish_from(neighbors: [Item]) -> Food? {
  claim if result is some(dish) { can_make(neighbors, dish) }
  claim if result is none {
    every dish: Food { not can_make(neighbors, dish) }
  }

  dish = try dish_made_of(neighbors.map(item => item.food))
  if neighbors.all(item => item.came_from == dish) { return none }
  dish
}

// The run that cooks first. When recipes compete, the longest wins, and then the leftmost.
pub fn winning_run(items: [Item]) -> Run? {
  claim if result is some(run) { wins(items, run) }
  claim if result is none {
    every run: Run { not can_cook(items, run) }
  }

  claim result == winner(items)

  for size in reverse 1..=items.size {
    for from in 0..=items.size - size {
      to = from + size
      if dish_from(items[from..to]) is some(dish) { return Run { from, to, dish } }
    }
  }

  none
}

// The shelf after a run has cooked. The dish stands where its parts stood.
pub fn cooked(items: [Item], run: Run) -> List<Item> {
  proved require can_cook(items, run)
  claim result.size < items.size
  claim result == with_dish(items, run)
  claim every basic: Food { amount_among(result, basic) == amount_among(items, basic) }
  claim every id: Int { uses_of(result, id) <= uses_of(items, id) }

  dish = Item { id: items[run.from].id, food: run.dish }
  prove every basic: Food {
    amount_among(items[run.from..run.to], basic) == amount_in(run.dish, basic)
  } by {
    parts_add_up(items[run.from..run.to], run.dish, basic)
  }

  items[..run.from] + [dish] + items[run.to..]
}

// In whatever order they stand, a dish's parts hold what the dish does.
pub proof fn parts_add_up(parts: [Item], dish: Food, basic: Food) {
  require dish.is_dish() and is_permutation(parts.map(item => item.food), dish.recipe)
  claim amount_among(parts, basic) == amount_in(dish, basic)

  permutation_sum(parts.map(item => item.food), dish.recipe, part => amount_in(part, basic))
  dish_holds_its_parts(dish, basic)
}
