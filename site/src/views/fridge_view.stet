// The fridge and what's in it. Lengths are in the picture's own units, which the styles scale.
import ../art/cabinet { Cabinet }
import ../art/picture { Picture }
import ../play
import ../rules/food { Food }
import ../scene { Prop }
import ./brackets { Brackets }
import ./cookbook
import ./dashboard { Dashboard }

pub view FridgeView() {
  var is_still = play.is_as_left

  <section
    class="fridge"
    class.shut={play.scene.is_shut}
    class.at-once={play.is_as_left}
    aria-label="The fridge"
  >
    <Cabinet/>
    <div class="darkness"></div>
    <Dashboard/>
    if play.is_at_rest and not play.game.is_won() { <Brackets/> }
    <div class="contents">
      for prop in play.scene.in_reading_order() key prop.item.id {
        <Thing prop={prop} corner={play.scene.corner_of(prop)}/>
      }
    </div>
    <p class="drawer">"The drawer of no return"</p>
    <div class="door" class.still={@is_still}></div>
  </section>
}

table whereabouts(level: Int) -> Str {
  0    => "top shelf"
  1    => "middle shelf"
  2    => "bottom shelf"
  else => "drawer"
}

view Thing(prop: Prop, corner: (Int, Int)) {
  var last_corner = corner

  // The pause lets the browser start its glide from the last corner.
  task note_the_corner {
    restart on corner

    await sleep(100ms)
    @last_corner = corner
  }

  food = prop.item.food
  can_uncook = play.can_pick(prop.item)
  is_under_arrow = play.hint is some(hint) and hint.dish?.id == prop.item.id

  <button
    class="thing plain {prop.heat.name}"
    class.dish={can_uncook}
    class.under-arrow={is_under_arrow}
    class.piece={prop.item.came_from is not none}
    class.lost={prop.is_in_drawer()}
    style.--x="{corner.0}"
    style.--y="{corner.1}"
    style.--last-x="{@last_corner.0}"
    style.--last-y="{@last_corner.1}"
    aria-label="{food.label}, {whereabouts(prop.level())}"
    aria-description={if is_under_arrow { "Under the arrow" }}
    tabindex={if can_uncook { 0 } else { -1 }}
    data-tip={if can_uncook { "Uncook into {food.recipe_text()}" }}
    data-tip-side="top"
    on.click={play.pick(prop.item)}
    on.mount={cookbook.forget(prop.item.id)}
    on.pointerenter={cookbook.look_up(prop.item.id)}
    on.pointerleave={cookbook.look_up(none)}
    on.focus={cookbook.look_up(prop.item.id)}
    on.blur={cookbook.look_up(none)}
  >
    <Figure key={food} food={food}/>
    <span class="name">{food.label}</span>
    // A bracket or a hint's arrow needs the room that the tag would take.
    if can_uncook and not is_under_arrow and not play.forecast.will_cook(prop.item) {
      <Tag dish={food}/>
    }
  </button>
}

view Figure(food: Food) {
  var is_still = play.is_as_left
  var has_appeared = false

  // This outlasts the entrance. Listening for its end would move every page test to Chromium.
  task make_an_entrance {
    await sleep(400ms)
    @has_appeared = true
  }

  <span class="figure" class.still={@is_still} class.appeared={@has_appeared}>
    <Picture food={food}/>
  </span>
}

// Shows what's inside a dish, so that a player can plan without turning to the cookbook.
view Tag(dish: Food) {
  <span class="tag">
    for at, part in dish.recipe key at { <span><Picture food={part}/></span> }
  </span>
}
