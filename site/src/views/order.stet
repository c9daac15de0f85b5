import icons { Icon }
import ../art/picture { Picture }
import ../diary
import ../play
import ../rules/food { Food }
import ../tonight
import ./advice { Advice }
import ./stars { Stars }

// The note that asks for tonight's dinner.
pub view Order() {
  <section class="order paper" aria-label="Tonight's dinner">
    <hgroup>
      <p class="eyebrow">{tonight.evening.caption()}</p>
      <h2>{tonight.night.title}</h2>
      <p class="note">{tonight.night.note}</p>
      if tonight.evening is :potluck(_) { <BestResult/> }
    </hgroup>
    <div class="request">
      <h3 class="eyebrow">"Please make"</h3>
      <ul>
        for dish in tonight.night.dinner { <Course dish={dish}/> }
      </ul>
    </div>
    <Advice/>
  </section>
}

// A planned night's stars are in the meal plan, where a potluck has no place.
view BestResult() {
  score = diary.best(tonight.evening) else return

  <p class="best">
    "Your best: "
    <Stars count={score.stars(tonight.night.par)}/>
    {score.openings.with_noun("opening", "openings")}
  </p>
}

view Course(dish: Food) {
  is_ready = play.scene.props.any(prop => prop.item.food == dish and not prop.is_in_drawer())

  <li class="course" class.ready={is_ready}>
    <Picture food={dish}/>
    {dish.label}
    if is_ready {
      <span class="tick" role="img" aria-label="is ready"><Icon name={icons.check}/></span>
    }
  </li>
}
