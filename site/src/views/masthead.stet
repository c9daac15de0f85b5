import icons { Icon }
import ./calendar { Calendar }

pub view Masthead() {
  var shows_calendar = false

  <header class="masthead">
    <h1>"The " <em>"Un"</em> "cooking Fridge"</h1>
    <nav>
      <button aria-label="Meal plan" on.click={@shows_calendar = true}>
        <Icon name={icons.calendar_days}/><span class="caption">"Meal plan"</span>
      </button>
    </nav>
  </header>
  if @shows_calendar { <Calendar on.close={@shows_calendar = false}/> }
}
