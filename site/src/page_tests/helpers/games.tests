// Games that several tests play.
import test_tabs { BrowserTab, css }
import ./kept { store_log }
import ./player { make_move, open_kitchen, shut_door, take_apart }
import ./screen { expect_a_dead_end, log_shown, opening, shelf }

// These are night 3's two best moves.
pub fn make_the_pancake(tab: BrowserTab) {
  make_move(tab, "soup, middle shelf")
  make_move(tab, "pasta, top shelf")
}

// The dinner's dialog then gives one of these verdicts.
pub const at_par = "2 openings. Nobody could do it in fewer."
pub const with_a_hint = "2 openings, with a hint. Cook it again without one for three stars."

pub fn two_moves_into_the_feast() -> BrowserTab {
  tab = open_kitchen("/#night-21")
  make_move(tab, "pizza, bottom shelf")
  make_move(tab, "macaroni, bottom shelf")
  tab
}

pub fn expect_the_feast_at(tab: BrowserTab, number: Int) {
  (bottom, drawer) = match number {
    1 => ("pasta pizza macaroni berry", "")
    2 => ("spaghetti flour cheese macaroni", "berry")
    else => ("spaghetti flour macaroni", "berry cheese")
  }

  expect opening(tab) == "{number}" and shelf(tab, "top shelf") == "omelet cheese cake milk"
  expect shelf(tab, "bottom shelf") == bottom and shelf(tab, "drawer") == drawer
}

// On night 21, the omelet comes apart and then re-forms, this many times. All but the last are
// loaded, which is far quicker than playing them.
pub fn toggle_the_omelet(tab: BrowserTab, times: Int) {
  moves = List.filled(times - 1, `{"uncook":{"level":0,"at":0}},"just_shut"`).join(",")
  store_log(tab, "night-21", "\{\"moves\":[{moves}]}")
  tab.reload()
  make_move(tab, "omelet, top shelf")
  shut_door(tab)
}

pub fn two_openings_into_a_dead_end() -> BrowserTab {
  tab = open_kitchen("/#night-21")
  make_move(tab, "pizza, bottom shelf")
  make_move(tab, "salad, middle shelf")
  take_apart(tab, "cake, top shelf")
  expect tab.count(css(".advice")) == 0 and log_shown(tab) == "Start pizza [salad]"
  shut_door(tab)
  expect_a_dead_end(tab, "Go back 1 opening")
  make_move(tab, "omelet, top shelf")
  tab
}
