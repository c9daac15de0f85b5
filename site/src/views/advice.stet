// The notice of a dead end, or a hint, each with its way back.
import ../play
import ../rules/hint { Hint }
import ./night_log

pub view Advice() {
  if play.is_dead_end(play.place) and not play.scene.is_shut {
    <div
      class="advice notice"
      role="alert"
      key="{play.place} {play.hints_asked}"
      id="advice"
      on.mount={come_into_view()}
    >
      <p><b>"Dead end."</b> " Dinner can't be made from here."</p>
      <WayBack to={play.last_hope}/>
    </div>
  }

  // A screen reader only reads out changes to a status that was already there.
  <div class="hint-slot" role="status">
    if play.hint is some(hint) { <HintNote key={play.hints_asked} hint={hint}/> }
  </div>
}

// On a phone, the player may have scrolled down to the log.
fn come_into_view() { Window.scroll_into_view("advice") }

view HintNote(hint: Hint) {
  move = if hint.dish is some(dish) {
    "Try the {dish.food.label} under the arrow."
  } else {
    "Touch nothing, and shut the door."
  }

  openings = hint.openings.with_noun("opening", "openings")
  stars = in_words(hint.score().stars(play.game.puzzle.par))

  <div class="advice" id="advice" on.mount={come_into_view()}>
    <p>"{move} Dinner takes {openings} in all, for {stars}."</p>
    if hint.back_to is some(place) { <WayBack to={place} purpose=" for par"/> }
  </div>
}

// A hint has already cost the third.
table in_words(stars: Int) -> Str {
  2    => "two stars"
  else => "one star"
}

view WayBack(to: Int, purpose: Str = "") {
  <button class="key" on.click={night_log.go_to(to)}>
    "Go back {(play.place - to).with_noun("opening", "openings")}{purpose}"
  </button>
}
