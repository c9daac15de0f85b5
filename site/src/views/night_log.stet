// The night's openings in a row, each of which takes the game to just after it.
import browser
import icons { Icon }
import widgets/list_keys
import ../art/picture { Picture }
import ../play
import ../rules/food { Food }

// Any window has room for Start and this many entries. Measuring nothing until then also keeps most
// tests in the simulated browser, which has no layout.
const most_that_always_fit = 4

pub view NightLog() {
  task follow_the_place {
    run while play.log.size > most_that_always_fit
    restart on play.place, play.log

    loop {
      await next_draw()
      show_the_place()
      await Window.wait_for(["resize"])
    }
  }

  <section class="log paper" aria-label="The night's log">
    <ol id="entries" on.keydown={step_by_key(event)}>
      <Entry place={0} label="Start"><span class="sketch"><Icon name={icons.flag}/></span></Entry>
      for at, dish in play.dishes_in_log key at { <Opening place={at + 1} dish={dish}/> }
    </ol>
  </section>
}

view Opening(place: Int, dish: Food?) {
  live is_dead_end = play.is_dead_end(place)

  name = "Entry {place}: {dish?.label else "just the door"}"

  <Entry place={place} label={if @is_dead_end { "{name}, a dead end" } else { name }}>
    <span class="sketch">
      if dish is some(food) { <Picture food={food}/> } else { <Icon name={icons.door_closed}/> }
    </span>
    if @is_dead_end { <span class="cross"><Icon name={icons.x}/></span> }
  </Entry>
}

// Only the player's place is a Tab stop, since a log can be long.
view Entry(place: Int, label: Str, children: view()) {
  live is_here = place == play.place
  live is_later = place > play.place

  <li>
    <button
      class="entry plain"
      class.faded={@is_later}
      aria-label={label}
      aria-description={if @is_later { "Undone" }}
      aria-current={if @is_here { "step" }}
      tabindex={if @is_here { 0 } else { -1 }}
      on.click={play.go_to(place)}
    >
      children()
      if place == 0 { "Start" } else { "{place}" }
    </button>
  </li>
}

fn step_by_key(key: KeyEvent) {
  if key.alt or key.ctrl or key.meta { return }
  step = list_keys.move_for(key.key, :row) else return
  key.prevent_default()
  place = list_keys.item_after(step, play.place, play.log.size + 1, :stop, _ => true) else return
  go_to(place)
}

// The focus goes along, but the page stays where it is.
pub action go_to(place: Int) {
  restart if running

  play.go_to(place)
  await next_draw()
  document.element("button[aria-current=step]").focus(prevent_scroll: true)
}

// This scrolls the log alone. `scroll_into_view` would take the page away from the fridge.
fn show_the_place() {
  row = document.element("ol#entries")
  entry = document.element("button[aria-current=step]")
  (left, width) = (entry.offset_left, entry.offset_width)

  // The entries on either side show too.
  row.scroll_left =
    max(min(row.scroll_left, F64(left - width)), F64(left + 2 * width - row.client_width))
}
