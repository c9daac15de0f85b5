import icons { Icon }
import ../play
import ../tonight

// These buttons are never truly disabled, since that would take the keyboard's focus from them.
pub view Controls() {
  <div class="controls">
    <button class="key" aria-disabled={not play.can_take_back} on.click={play.take_back()}>
      <Icon name={icons.undo_2}/>"Undo"
    </button>
    <button class="key" aria-disabled={not play.can_redo} on.click={play.redo()}>
      <Icon name={icons.redo_2}/>"Redo"
    </button>
    <button class="key" aria-disabled={not play.can_start_over} on.click={play.start_over()}>
      <Icon name={icons.rotate_ccw}/>"Restart"
    </button>
    <button
      class="key"
      aria-disabled={not play.can_hint}
      data-tip="Costs the third star"
      on.click={play.ask_for_hint()}
    >
      <Icon name={icons.lightbulb}/>"Hint"
    </button>
    <button
      class="key main"
      id="go-on"
      aria-disabled={not play.can_shut and not play.is_served}
      on.click={if play.is_served { tonight.move_on() } else { play.shut_door() }}
    >
      if play.is_served { "Next dinner" } else { "Shut the door" }
    </button>
  </div>
}
