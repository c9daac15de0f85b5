// When a part of the fridge glides, makes an entrance or just stands there.
//
// - A thing that changes its place glides there, as a `Glider`.
// - A part that's newly drawn makes one `Entrance`. The door swings open, a food pops up, and a
//   ring fades in.
// - After a jump, everything just stands there, since it was there all along. A jump is a return to
//   an evening that has moves, or a choice of a place in the log. `play.has_jumped` is true from
//   then until the player's next step, and the fridge has the class `jumped`, which stops its
//   transitions.
//
// A thing that changes shelves also moves in the page's order. A browser with no `moveBefore` then
// takes it for a new one, so both views take care that it still glides, and doesn't pop up again.
import ../play

// Styles put the animation on the class `entering`. A part that may move in the page's order gives
// the animation's `length`, which they read as --length, and loses the class once that has passed.
pub view Entrance(length: Duration? = none, children: view(), ...span) {
  var is_entering = not play.has_jumped

  // The extra time is for the frame by which the animation starts late. Listening for its end would
  // move every page test to Chromium.
  task end_the_entrance {
    await sleep((length else return) + 20ms)
    @is_entering = false
  }

  <span
    class.entering={@is_entering}
    style.--length={if length is some(time) { "{time.ms()}ms" }}
    ...
  >
    children()
  </span>
}

// Styles place it by --x and --y, and give it the transition.
pub view Glider(corner: (Int, Int), children: view(), ...button) {
  var last_corner = corner

  // The pause lets the browser start its glide from the last corner.
  task note_the_corner {
    restart on corner

    await sleep(100ms)
    @last_corner = corner
  }

  <button
    class="glider"
    style.--x="{corner.0}"
    style.--y="{corner.1}"
    style.--last-x="{@last_corner.0}"
    style.--last-y="{@last_corner.1}"
    ...
  >
    children()
  </button>
}
