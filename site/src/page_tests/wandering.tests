// Two tabs of one browser play, undo, redo, choose entries, ask for hints, restart, reload and
// change evenings at random. After each step, the page has to show what the wanderer expects.
import random
import test_tabs { BrowserTab, css, open_tab, wait }
import ../evenings { Evening }
import ./helpers/player { open_kitchen }
import ./helpers/screen { stars_awarded }
import ./helpers/wanderer { Memory, Visit }

with test_tabs

// The first two are often served by chance, and the last soon has things in its drawer.
const night_numbers: List<Int> = [2, 4, 21]

fn check_stars(tab: BrowserTab, memory: Memory) {
  tab.click("Meal plan")
  for number in night_numbers {
    evening = Evening.planned(number)
    stars = memory.stars.get(number) else 0
    expect tab.count(css(".day[aria-label^='{evening.caption()}'] .earned")) == stars
  }

  tab.click("Close")
}

test "wherever two tabs wander, no opening is lost and no star is gained or lost" {
  set_time_limit(5m)
  var rng = random.new(each(0..8)), memory = Memory {}
  var visits: List<Visit> = [
    memory.visit(open_kitchen("/#night-2"), 2),
    memory.visit(open_tab("/#night-21"), 21),
  ]

  for _ in 0..35 {
    edit visit = visits[if rng.below(4) == 0 { 1 } else { 0 }]
    was_served = visit.is_served()
    visit.take_any_step(edit rng, edit memory)

    // This comes in the middle of any animation.
    if rng.below(4) == 0 {
      number = night_numbers[rng.below(night_numbers.size)]
      if number == visit.number { visit.tab.reload() } else { visit.tab.visit("/#night-{number}") }
      visit = memory.visit(visit.tab, number)
      visit.check()
    }

    wait(10s)
    if visit.is_served() and not was_served { expect stars_awarded(visit.tab) == visit.stars() }

    if visit.is_served() { visit.tab.press("escape") }
    visit.check()
    if visit.is_served() { check_stars(visit.tab, memory) }
  }

  check_stars(visits[1].tab, memory)
}
