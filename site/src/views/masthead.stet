import icons { Icon }
import ../sound
import ./calendar { Calendar }
import ./cookbook { CookbookDialog }
import ./help { Help }

pub view Masthead() {
  var shows_recipes = false
  var shows_calendar = false
  var shows_help = false

  <header class="masthead">
    <h1>"The " <em>"Un"</em> "cooking Fridge"</h1>
    <nav>
      <button class="recipes-button" on.click={@shows_recipes = true}>
        <Icon name={icons.book_open}/>"Recipes"
      </button>
      <button aria-label="Meal plan" on.click={@shows_calendar = true}>
        <Icon name={icons.calendar_days}/><span class="caption">"Meal plan"</span>
      </button>
      <button aria-label="Rules" on.click={@shows_help = true}>
        <Icon name={icons.circle_question_mark}/><span class="caption">"Rules"</span>
      </button>
      <button
        aria-label="Sound"
        aria-pressed={sound.is_on}
        data-tip="Sound"
        on.click={sound.toggle()}
      >
        <Icon name={if sound.is_on { icons.volume_2 } else { icons.volume_x }}/>
      </button>
    </nav>
  </header>
  if @shows_recipes { <CookbookDialog on.close={@shows_recipes = false}/> }
  if @shows_calendar { <Calendar on.close={@shows_calendar = false}/> }
  if @shows_help { <Help on.close={@shows_help = false}/> }
}
