// The cookbook: its recipes, its counts and its marks.
import random
import test_tabs { BrowserTab, css, role, wait }
import ./helpers/player { make_move, open_kitchen }
import ./helpers/screen { dishes_offered }

with test_tabs

test "the cookbook has the recipes that tonight's fridge could make, in words and pictures" {
  tab = open_kitchen("/#night-2")
  expect tab.texts(css(".recipe"))
    == ["salad is cheese + tomato", "soup is tomato + milk", "shake is milk + berry"]
  expect tab.texts(css(".wanted b")) == ["shake"]
  expect tab.attribute(css(".wanted .part:last-child .picture"), "data-food") == "berry"
  tab.hover("milk, middle shelf")
  expect tab.texts(css(".marked b")) == ["soup", "shake"]
}

test "the stocktake is the same before, during and after a move" {
  tab = open_kitchen("/")
  counts: List<Text> = ["1 egg", "3 milk", "2 flour", "1 cheese", "3 pickles", "2 mustard"]
  always(() => tab.texts(css(".stock li")) == counts, () => make_move(tab, "pancake, top shelf"))
}

test "a new night's cookbook has no marks left over from the last" {
  tab = open_kitchen("/#night-3")
  tab.focus("soup, middle shelf")
  expect tab.texts(css(".marked b")) == ["soup"]
  tab.visit("/#night-8")
  expect tab.count(css(".marked")) == 0
}

// The recipes that name the food of this thing, if there is one.
fn recipes_for(tab: BrowserTab, thing: Str) -> List<Text> {
  label = tab.texts(css("{thing} .name")).first() else return []
  tab.texts(css(".recipe")).filter(recipe => recipe.words().list().has(label))
}

test "the marks are always for a thing that has the pointer or the focus" {
  set_time_limit(120s)
  number = each(3..=8)
  tab = open_kitchen("/#night-{number}")
  var rng = random.new(number)
  for _ in 0..25 {
    thing = ".thing:nth-of-type({1 + rng.below(tab.count(css(".thing:not(.lost)")))})"
    match rng.below(6) {
      0 => {
        tab.focus("Hint")
        if rng.below(2) == 0 { tab.focus(css(thing)) } else { tab.hover(css(thing)) }
        expect tab.texts(css(".marked")) == recipes_for(tab, thing)
      }
      1 | 2 => if rng.choice(dishes_offered(tab)) is some(dish) { tab.click(dish) }
      3 | 4 => tab.press(["s", "z", "r", "h"][rng.below(4)])
      else => tab.visit("/#night-{8 + rng.below(14)}")
    }

    wait(3s)
    if rng.below(2) == 0 { tab.hover("Hint") }
    marked = tab.texts(css(".marked"))
    expect marked.is_empty()
      or marked == recipes_for(tab, ".thing:hover")
      or marked == recipes_for(tab, ".thing:focus")
  }
}

test "the keyboard can find out the names of a recipe's parts, and of what's counted" {
  set_time_limit(120s)
  tab = open_kitchen("/#night-2")
  tab.focus("Start")
  var tips = List<Text>()
  for _ in 0..4 {
    tab.press("tab")
    wait(1s)
    tips += tab.texts(role(:tooltip))
  }

  expect tips
    == ["cheese + tomato", "tomato + milk", "milk + berry", "milk × 2, counting any inside dishes"]
}
