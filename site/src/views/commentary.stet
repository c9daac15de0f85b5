// Says in words what the fridge has just done, and what it's about to do.
import ../play
import ../rules/food { Food }
import ../rules/forecast { Step }

pub view Commentary() {
  <section class="commentary" role="status">
    if play.scene.is_shut {
      <p>"The light goes out…"</p>
    } else if play.game.is_won() {
      <p>"That's dinner made."</p>
    } else if play.game.dish_taken() is some(dish) {
      <AfterUncooking dish={dish.food}/>
    } else if play.game.fridge.dish_spots().is_empty() and not play.can_shut {
      <p>"There's nothing to uncook, and nothing will cook."</p>
    } else if play.game.fridge.dish_spots().is_empty() {
      <p>"There's nothing to uncook, but you can still shut the door."</p>
      <Steps heading="When the door shuts"/>
    } else {
      if play.is_dead_end(play.place) {
        <p>"You can play on, but it won't make dinner."</p>
      } else {
        <p>
          "Pick a dish on "
          <b class="china">"blue china"</b>
          " to uncook it. You get one for each opening."
        </p>
      }
      if not play.forecast.steps.is_empty() { <Steps heading="If these stay together"/> }
    }
  </section>
}

view AfterUncooking(dish: Food) {
  drawer = play.game.fridge.drawer
  lost = drawer[..drawer.size - play.game.as_opened.drawer.size]

  <p>"The {dish.label} came apart. Those same pieces can't remake it this time."</p>
  for part in dish.recipe if part.is_dish() {
    <p>"The {part.label} can't be uncooked during the same opening."</p>
  }
  if not lost.is_empty() {
    <p>"Lost to the drawer: {lost.map(item => item.food.label).join(", ")}."</p>
  }
  <Steps heading="When the door shuts"/>
}

view Steps(heading: Str) {
  <h3 class="eyebrow">{heading}</h3>
  <ul>
    for at, step in play.forecast.steps key at {
      <li>
        <p class="step">
          "{step.parts.map(part => part.label).join(" + ")} → " <b>{step.dish.label}</b>
        </p>
        for rival in step.beaten { <p class="reason">{why_it_wins(step, rival)}</p> }
      </li>
    }
    if play.forecast.steps.is_empty() { <li class="step">"Nothing will cook."</li> }
  </ul>
}

fn why_it_wins(step: Step, rival: Food) -> Text {
  reason = if step.parts.size > rival.recipe.size { "longer" } else { "further left" }
  "It beats {rival.label} by being {reason}."
}
