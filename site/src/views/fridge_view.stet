// The fridge and what's in it. Lengths are in the picture's own units, which the styles scale.
import ../art/cabinet { Cabinet }
import ../art/picture { Picture }
import ../play
import ../rules/food { Food }
import ../scene { Prop }
import ./brackets { Brackets }
import ./cookbook
import ./dashboard { Dashboard }
import ./motion { Entrance, Glider }

pub view FridgeView() {
  <section
    class="fridge"
    class.shut={play.scene.is_shut}
    class.jumped={play.has_jumped}
    aria-label="The fridge"
  >
    <Cabinet/>
    <div class="darkness"></div>
    <Dashboard/>
    if play.is_at_rest and not play.game.is_won() { <Brackets/> }
    <div class="contents">
      for prop in play.scene.in_reading_order() key prop.item.id {
        <Thing prop={prop} corner={play.scene.corner_of(prop)}/>
      }
    </div>
    <p class="drawer">"The drawer of no return"</p>
    <Entrance class="door"/>
  </section>
}

table whereabouts(level: Int) -> Str {
  0    => "top shelf"
  1    => "middle shelf"
  2    => "bottom shelf"
  else => "drawer"
}

view Thing(prop: Prop, corner: (Int, Int)) {
  food = prop.item.food
  can_uncook = play.can_pick(prop.item)
  is_under_arrow = play.hint is some(hint) and hint.dish?.id == prop.item.id

  <Glider
    corner={corner}
    class="thing plain {prop.heat.name}"
    class.dish={can_uncook}
    class.under-arrow={is_under_arrow}
    class.piece={prop.item.came_from is not none}
    class.lost={prop.is_in_drawer()}
    aria-label="{food.label}, {whereabouts(prop.level())}"
    aria-description={if is_under_arrow { "Under the arrow" }}
    tabindex={if can_uncook { 0 } else { -1 }}
    data-tip={if can_uncook { "Uncook into {food.recipe_text()}" }}
    data-tip-side="top"
    on.click={play.pick(prop.item)}
    on.mount={cookbook.forget(prop.item.id)}
    on.pointerenter={cookbook.look_up(prop.item.id)}
    on.pointerleave={cookbook.look_up(none)}
    on.focus={cookbook.look_up(prop.item.id)}
    on.blur={cookbook.look_up(none)}
  >
    <Entrance key={food} class="figure" length={380ms}><Picture food={food}/></Entrance>
    <span class="name">{food.label}</span>
    // A bracket or a hint's arrow needs the room that the tag would take.
    if can_uncook and not is_under_arrow and not play.forecast.will_cook(prop.item) {
      <Tag dish={food}/>
    }
  </Glider>
}

// Shows what's inside a dish, so that a player can plan without turning to the cookbook.
view Tag(dish: Food) {
  <span class="tag">
    for at, part in dish.recipe key at { <span><Picture food={part}/></span> }
  </span>
}
