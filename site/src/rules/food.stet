// Everything that can sit on a shelf, and the recipes that turn one food into another.

// A dish has a recipe, and a basic ingredient has none. A recipe's parts cook in any order, but
// they always come out of the dish in the order that's written here.
pub table Food | label: Str  | recipe: [Food] {
  egg          | "egg"       | []
  milk         | "milk"      | []
  flour        | "flour"     | []
  cheese       | "cheese"    | []
  tomato       | "tomato"    | []
  berry        | "berry"     | []
  pickles      | "pickles"   | []
  mustard      | "mustard"   | []
  cake         | "cake"      | [:flour, :berry, :egg, :milk]
  pancake      | "pancake"   | [:egg, :milk, :flour]
  pizza        | "pizza"     | [:tomato, :flour, :cheese]
  macaroni     | "macaroni"  | [:milk, :pasta, :cheese]
  omelet       | "omelet"    | [:egg, :cheese]
  salad        | "salad"     | [:cheese, :tomato]
  soup         | "soup"      | [:tomato, :milk]
  shake        | "shake"     | [:milk, :berry]
  pasta        | "pasta"     | [:flour, :egg]
  spaghetti    | "spaghetti" | [:pasta, :tomato]
  bread        | "bread"     | [:flour, :flour]
  sandwich     | "sandwich"  | [:cheese, :bread]
}

pub fn Food.is_dish(self) -> Bool { not @recipe.is_empty() }

pub const all_dishes: List<Food> = Food.all.filter(food => food.is_dish())

pub fn Food.recipe_text(self) -> Text { @recipe.map(part => part.label).join(" + ") }

// How many of a basic ingredient a food holds. This looks two recipes deep.
pub spec fn amount_in(food: Food, basic: Food) -> Int {
  claim result >= 0
  claim if not food.is_dish() {
    result == if food == basic { 1 } else { 0 }
  }

  if food.is_dish() {
    food.recipe.sum(part => amount_in_part(part, basic))
  } else {
    amount_in_part(food, basic)
  }
}

spec fn amount_in_part(part: Food, basic: Food) -> Int {
  if part.is_dish() { part.recipe.count_of(basic) } else if part == basic { 1 } else { 0 }
}

// The cookbook goes no deeper than `amount_in` looks. A recipe that did would break this.
pub proof fn dish_holds_its_parts(dish: Food, basic: Food) {
  require dish.is_dish()
  claim amount_in(dish, basic) == dish.recipe.sum(part => amount_in(part, basic))
}

// Whether these foods are this dish's parts, in any order.
pub fn Food.is_made_of(self, foods: [Food]) -> Bool {
  claim result == (@is_dish() and is_permutation(foods, @recipe))

  @is_dish() and are_same_foods(foods, @recipe)
}

fn are_same_foods(these: [Food], those: [Food]) -> Bool {
  claim result == is_permutation(these, those)

  these.size == those.size
    and these.all(food => those.has(food))
    and those.all(food => tally(these, food) == tally(those, food))
}

pub fn tally(foods: [Food], food: Food) -> Int {
  claim result == foods.count_of(food)

  foods.count(other => other == food)
}

// The solver spends most of its time matching recipes, so each food has a short list to try.
const dishes_using: List<List<Food>> =
  Food.all.map(part => all_dishes.filter(dish => dish.recipe.has(part)))

// The dish that these foods cook into, if they're exactly its parts.
pub fn dish_made_of(foods: [Food]) -> Food? {
  claim if result is some(dish) { dish.is_made_of(foods) }
  claim if result is none {
    every dish: Food { not dish.is_made_of(foods) }
  }

  first = try foods.first()
  dishes_using[Int(first)].first_where(dish => dish.is_made_of(foods))
}
