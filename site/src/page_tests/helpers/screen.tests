// What a tab shows.
import test_tabs { BrowserTab, css }
import ../../rules/food { Food }

pub const shelf_names: List<Text> = ["top shelf", "middle shelf", "bottom shelf"]

pub data Drawn { name: Text, x: Int, y: Int, target: Text }

// A shelf's items from left to right, going by where they're drawn.
pub fn drawn_on(tab: BrowserTab, which: Str) -> List<Drawn> {
  var drawn = List<Drawn>()
  for number in 1..=tab.count(css(".thing")) {
    thing = css(".thing:nth-of-type({number})")
    label = tab.attribute(thing, "aria-label") else panic("a thing has no label")
    if label.strip_suffix(", {which}") is some(name) {
      style = tab.attribute(thing, "style")
      (x, y) = (style_number(style, "--x"), style_number(style, "--y"))
      drawn.push(Drawn { name, x, y, target: thing })
    }
  }

  drawn.sorted_by(it => it.x)
}

pub fn shelf(tab: BrowserTab, which: Str) -> Text {
  drawn_on(tab, which).map(it => it.name).join(" ")
}

// A shelf's items in the page's own order, which a screen reader and Tab follow.
pub fn read_aloud(tab: BrowserTab, which: Str) -> Text {
  tab.texts(css("[aria-label$=', {which}'] .name")).join(" ")
}

// A target for each dish that can be picked.
pub fn dishes_offered(tab: BrowserTab) -> List<Text> {
  List.filled_by(tab.count(css(".dish")), at => css(":nth-child({at + 1} of .dish)"))
}

pub fn style_number(style: Text?, name: Str) -> Int {
  rest = (style else "").cut_text("{name}:").1 else panic("the style isn't set")
  rest.cut(';').0.trim().to_int() else panic("the style isn't a number")
}

pub fn opening(tab: BrowserTab) -> Text { tab.texts(css("#opening b")).join("") }

pub fn says_hint_used(tab: BrowserTab) -> Bool { tab.is_visible("Hint used") }

pub fn log_entry(place: Int) -> Text { ".log li:nth-child({place + 1}) .entry" }

// What each entry pictures, as in "Start soup [door] (pasta)". The player's place is in square
// brackets, and a faded entry in round ones. A dead end has a cross.
pub fn log_shown(tab: BrowserTab) -> Text {
  var words = List<Text>()
  for place in 0..tab.count(css(".entry")) {
    picture = css("{log_entry(place)} .picture")
    var word: Text = if place == 0 { "Start" } else { "door" }
    if tab.count(picture) > 0 {
      word = tab.attribute(picture, "data-food") else panic("it's no food")
    }

    if tab.count(css("{log_entry(place)} .cross")) > 0 { word += "✗" }
    if tab.count(css("{log_entry(place)}[aria-current]")) > 0 { word = "[{word}]" }
    if tab.count(css("{log_entry(place)}.faded")) > 0 { word = "({word})" }
    words.push(word)
  }

  words.join(" ")
}

// This is 0 unless the dinner's dialog is open.
pub fn stars_awarded(tab: BrowserTab) -> Int { tab.count(css(".award .earned")) }

pub fn expect_served(tab: BrowserTab, stars: Int, verdict: Str) {
  expect stars_awarded(tab) == stars and tab.texts(css(".verdict")) == [verdict]
  expect tab.is_visible(verdict)
}

pub fn expect_a_dead_end(tab: BrowserTab, offer: Str) {
  expect tab.texts(css("[role=alert] p")) == ["Dead end. Dinner can't be made from here."]
  expect tab.texts(css(".advice button")) == [offer]
}

// The cookbook has to count just these basic ingredients.
pub fn expect_the_counts(tab: BrowserTab, basics: [Food]) {
  expect tab.texts(css(".stock li")) == Food.all
    .filter(food => basics.has(food))
    .map(food => "{basics.count(it => it == food)} {food.label}")
}
