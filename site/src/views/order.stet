import icons { Icon }
import ../art/picture { Picture }
import ../play
import ../rules/food { Food }
import ../tonight

// The note that asks for tonight's dinner.
pub view Order() {
  <section class="order paper" aria-label="Tonight's dinner">
    <hgroup>
      <p class="eyebrow">{tonight.evening.caption()}</p>
      <h2>{tonight.night.title}</h2>
      <p class="note">{tonight.night.note}</p>
    </hgroup>
    <div class="request">
      <h3 class="eyebrow">"Please make"</h3>
      <ul>
        for dish in tonight.night.dinner { <Course dish={dish}/> }
      </ul>
    </div>
  </section>
}

view Course(dish: Food) {
  is_ready = play.scene.props.any(prop => prop.item.food == dish and not prop.is_in_drawer())

  <li class="course" class.ready={is_ready}>
    <Picture food={dish}/>
    {dish.label}
    if is_ready {
      <span class="tick" role="img" aria-label="is ready"><Icon name={icons.check}/></span>
    }
  </li>
}
