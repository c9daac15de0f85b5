import icons { Icon }
import ./calendar { Calendar }
import ./help { Help }

pub view Masthead() {
  var shows_calendar = false
  var shows_help = false

  <header class="masthead">
    <h1>"The " <em>"Un"</em> "cooking Fridge"</h1>
    <nav>
      <button aria-label="Meal plan" on.click={@shows_calendar = true}>
        <Icon name={icons.calendar_days}/><span class="caption">"Meal plan"</span>
      </button>
      <button aria-label="Rules" on.click={@shows_help = true}>
        <Icon name={icons.circle_question_mark}/><span class="caption">"Rules"</span>
      </button>
    </nav>
  </header>
  if @shows_calendar { <Calendar on.close={@shows_calendar = false}/> }
  if @shows_help { <Help on.close={@shows_help = false}/> }
}
