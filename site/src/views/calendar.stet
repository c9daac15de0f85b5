// Every planned night, with its dinner and the stars that it has earned.
import icons { Icon }
import widgets/dialog
import ../art/picture { Picture }
import ../diary
import ../evenings { Evening, NightNumber, random_potluck, weekdays }
import ../rules/score { most_stars }
import ../tonight
import ./stars { Stars }

const week_names: List<Text> = ["Finding the light switch", "Feeding the family", "Showing off"]

pub view Calendar(on.close) {
  <dialog.Dialog class="calendar paper" aria-labelledby="calendar-title" on.close={on.close()}>
    <header>
      <h2 id="calendar-title">"The meal plan"</h2>
      <p class="total">"{diary.stars.sum()} of {diary.stars.size * most_stars} stars"</p>
      <button class="key" on.click={on.close()}>"Close"</button>
    </header>
    for week, name in week_names key week {
      <section>
        <h3 class="eyebrow">"Week {week + 1}: {name}"</h3>
        <div class="week">
          for day, weekday in weekdays key day {
            <Day number={week * weekdays.size + day + 1} weekday={weekday} on.pick={on.close()}/>
          }
        </div>
      </section>
    }
    <div class="potluck">
      <button
        class="key main"
        on.click={
          tonight.go_to(random_potluck())
          on.close()
        }
      >
        <Icon name={icons.dices}/>"Potluck"
      </button>
      <p>
        "A random fridge that can always be solved. Send its address to a friend, and they get the same one."
      </p>
    </div>
  </dialog.Dialog>
}

view Day(number: NightNumber, weekday: Str, on.pick) {
  evening = Evening.planned(number)
  night = evening.night()
  stars = diary.stars[number - 1]

  <button
    class="day plain"
    aria-label="{evening.caption()}: {night.title}, {stars.with_noun("star", "stars")}"
    aria-current={evening == tonight.evening}
    on.click={
      tonight.go_to(evening)
      on.pick()
    }
  >
    {weekday.first_bytes(3)}
    <span class="menu">
      for dish in night.dinner { <span><Picture food={dish}/></span> }
    </span>
    <Stars count={stars}/>
  </button>
}
