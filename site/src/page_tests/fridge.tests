// Picking a dish and shutting the door, and what the page says will cook.
import test_tabs { css, wait }
import ./helpers/player { make_move, open_kitchen, shut_door, take_apart }
import ./helpers/screen { opening, shelf, style_number }

with test_tabs

test "a pancake comes apart, tips two jars down a shelf, and cooks when the door shuts" {
  tab = open_kitchen("/")
  expect shelf(tab, "top shelf") == "pickles cheese pancake mustard pickles"
  expect tab.texts(css(".gauge")) == ["Opening 1", "Par 1"]
  take_apart(tab, "pancake, top shelf")
  expect shelf(tab, "top shelf") == "pickles cheese egg milk flour"
  expect shelf(tab, "middle shelf") == "milk mustard pickles mustard"
  shut_door(tab)
  expect shelf(tab, "top shelf") == "pickles omelet milk flour"
}

test "a dish wears a tag of its pieces, unless it has only just come out of another" {
  tab = open_kitchen("/#night-7")
  tag = "[aria-label='spaghetti, top shelf'] .tag"
  expect tab.attribute(css("{tag} > :first-child .picture"), "data-food") == "pasta"
  expect tab.attribute(css("{tag} > :last-child .picture"), "data-food") == "tomato"
  expect tab.count(css(".tag")) == 3
  take_apart(tab, "spaghetti, top shelf")
  take_apart(tab, "pasta, top shelf")
  expect shelf(tab, "top shelf") == "mustard flour milk pasta tomato"
    and tab.count(css(".tag")) == 2
  expect tab.is_visible("The pasta can't be uncooked during the same opening.")
}

test "a dish that the pick has tipped into the drawer can't be picked until it's put back" {
  tab = open_kitchen("/#night-20")
  take_apart(tab, "cake, middle shelf")
  expect shelf(tab, "drawer") == "pancake soup"
  expect tab.count(css(".lost .tag, .lost.dish, .lost[data-tip], .lost[tabindex='0']")) == 0
  take_apart(tab, "soup, drawer")
  expect shelf(tab, "middle shelf") == "flour berry egg milk pickles"
  expect shelf(tab, "drawer") == "pancake soup"

  take_apart(tab, "pizza, bottom shelf")
  expect shelf(tab, "middle shelf") == "flour cheese mustard cake pickles"
  tab.click("Undo")
  take_apart(tab, "soup, bottom shelf")
  expect shelf(tab, "bottom shelf") == "cheese berry tomato milk pancake"
}

test "the door stays shut while things cook, and then opens again" {
  tab = open_kitchen("/")
  take_apart(tab, "pancake, top shelf")
  tab.click("Shut the door")
  wait(600ms)
  expect tab.count(css(".shut")) == 1 and tab.count(css(".simmering")) == 2
  wait(2s)
  expect tab.count(css(".shut")) == 0 and tab.count(css(".simmering")) == 0
}

test "a second press, or a click through the shut door, makes no second move" {
  tab = open_kitchen("/#night-6")
  take_apart(tab, "bread, top shelf")
  tab.press("enter")
  tab.press("enter")
  tab.click("pasta, middle shelf")
  wait(10s)
  expect opening(tab) == "2"
  expect shelf(tab, "top shelf") == "flour mustard flour flour pickles"
  expect shelf(tab, "middle shelf") == "egg egg pasta shake"
}

test "a berry that's about to be a shake doesn't offer to be uncooked through the shut door" {
  tab = open_kitchen("/#night-6")
  take_apart(tab, "bread, top shelf")
  tab.click("Shut the door")
  wait(600ms)
  expect tab.count(css(".simmering")) == 2
  expect tab.attribute("berry, middle shelf", "data-tip") is none
}

test "before the door shuts, the page says what will cook, and rings it" {
  tab = open_kitchen("/#night-3")
  take_apart(tab, "soup, middle shelf")
  expect tab.texts(css(".step")) == ["Nothing will cook."] and tab.count(css(".bracket")) == 0
  shut_door(tab)
  expect tab.is_visible("If these stay together")
  expect tab.texts(css(".step")) == ["tomato + milk → soup"]
  take_apart(tab, "pasta, top shelf")
  expect tab.texts(css(".step")) == ["milk + flour + egg → pancake"]
  expect tab.texts(css(".reason"))
    == ["It beats soup by being longer.", "It beats pasta by being longer."]
  expect tab.attribute(css(".bracket .picture"), "data-food") == "pancake"
  ring = tab.attribute(css(".bracket"), "style")
  expect ["--x", "--y", "--width"].map(name => style_number(ring, name)) == [330, 386, 288]
}

test "the page says when a recipe wins by being leftmost" {
  tab = open_kitchen("/#night-4")
  make_move(tab, "soup, middle shelf")
  take_apart(tab, "omelet, middle shelf")
  expect tab.texts(css(".reason")) == ["It beats soup by being further left."]
  expect tab.is_visible("Lost to the drawer: cheese.") and shelf(tab, "drawer") == "cheese"
}
