// What the page tests do with a tab, and read from it.
import test_tabs { BrowserTab, css, open_tab, wait }

// The simulated browser has no audio, so a test with the sound on would move to Chromium, which is
// several times slower.
pub fn open_kitchen(address: Str) -> BrowserTab {
  tab = open_tab(address)
  tab.click("Sound")
  tab
}

pub data Drawn { name: Text, x: Int, y: Int, target: Text }

// A shelf's items from left to right, going by where they're drawn.
pub fn drawn_on(tab: BrowserTab, which: Str) -> List<Drawn> {
  var drawn = List<Drawn>()
  for number in 1..=tab.count(css(".thing")) {
    thing = css(".thing:nth-of-type({number})")
    label = tab.attribute(thing, "aria-label") else panic("a thing has no label")
    if label.strip_suffix(", {which}") is some(name) {
      style = tab.attribute(thing, "style")
      (x, y) = (style_number(style, "--x"), style_number(style, "--y"))
      drawn.push(Drawn { name, x, y, target: thing })
    }
  }

  drawn.sorted_by(it => it.x)
}

pub fn shelf(tab: BrowserTab, which: Str) -> Text {
  drawn_on(tab, which).map(it => it.name).join(" ")
}

// A shelf's items in the page's own order, which a screen reader and Tab follow.
pub fn read_aloud(tab: BrowserTab, which: Str) -> Text {
  tab.texts(css("[aria-label$=', {which}'] .name")).join(" ")
}

// A target for each dish that can be picked.
pub fn dishes_offered(tab: BrowserTab) -> List<Text> {
  List.filled_by(tab.count(css(".dish")), at => css(":nth-child({at + 1} of .dish)"))
}

pub fn style_number(style: Text?, name: Str) -> Int {
  rest = (style else "").cut_text("{name}:").1 else panic("the style isn't set")
  rest.cut(';').0.trim().to_int() else panic("the style isn't a number")
}

pub fn take_apart(tab: BrowserTab, dish: Str) {
  tab.click(dish)
  wait(2s)
}

pub fn shut_door(tab: BrowserTab) {
  tab.click("Shut the door")
  wait(10s)
}

pub fn make_move(tab: BrowserTab, dish: Str) {
  take_apart(tab, dish)
  shut_door(tab)
}

pub fn opening(tab: BrowserTab) -> Text { tab.texts(css("#opening b")).join("") }

pub fn says_hint_used(tab: BrowserTab) -> Bool { tab.is_visible("Hint used") }

fn entry(place: Int) -> Text { ".log li:nth-child({place + 1}) .entry" }

pub fn choose_entry(tab: BrowserTab, place: Int) { tab.click(css(entry(place))) }

// What each entry pictures, as in "Start soup [door] (pasta)". The player's place is in square
// brackets, and a faded entry in round ones. A dead end has a cross.
pub fn log_shown(tab: BrowserTab) -> Text {
  var words = List<Text>()
  for place in 0..tab.count(css(".entry")) {
    picture = css("{entry(place)} .picture")
    var word: Text = if place == 0 { "Start" } else { "door" }
    if tab.count(picture) > 0 {
      word = tab.attribute(picture, "data-food") else panic("it's no food")
    }

    if tab.count(css("{entry(place)} .cross")) > 0 { word += "✗" }
    if tab.count(css("{entry(place)}[aria-current]")) > 0 { word = "[{word}]" }
    if tab.count(css("{entry(place)}.faded")) > 0 { word = "({word})" }
    words.push(word)
  }

  words.join(" ")
}

// On night 21, the omelet comes apart and then re-forms, this many times. All but the last are
// loaded, which is far quicker than playing them.
pub fn toggle_the_omelet(tab: BrowserTab, times: Int) {
  moves = List.filled(times - 1, `{"uncook":{"level":0,"at":0}},"just_shut"`).join(",")
  tab.store(:local, "uncooking-fridge.moves.night-21", "\{\"moves\":[{moves}]}")
  tab.reload()
  make_move(tab, "omelet, top shelf")
  shut_door(tab)
}
