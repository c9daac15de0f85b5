import random
import test_tabs { wait }
import ../page_tests/helpers/player { open_kitchen }
import ../page_tests/helpers/screen { dishes_offered }

with test_tabs

const buttons: List<(Text, Text)> = [
  ("Undo", "z"), ("Redo", "y"), ("Restart", "r"), ("Hint", "h"), ("Shut the door", "s"),
]

test "whenever a button is dimmed, neither it nor its key changes anything" {
  set_time_limit(120s)
  number = each(3..=8)
  tab = open_kitchen("/#night-{number}")
  var rng = random.new(number)
  for _ in 0..20 {
    match rng.below(4) {
      0 => if rng.choice(dishes_offered(tab)) is some(dish) { tab.click(dish) }
      1 => wait(Duration.from_ms(rng.below(2000)))
      else => tab.press(buttons[rng.below(buttons.size)].1)
    }

    if tab.count("Next dinner") > 0 { return }
    for (button, key) in buttons {
      if not tab.is_disabled(button) { continue }
      tab.press_in(button, "escape")  // Any key would close a tooltip, so this one goes first.
      before = tab.screen()
      tab.press("enter")
      tab.press(key)
      expect tab.screen() == before
    }
  }
}
