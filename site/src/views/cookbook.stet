import widgets/dialog
import ../art/picture { Picture }
import ../play
import ../rules/food { Food }
import ../rules/pantry { possible_dishes, stocktake }

// The item in the fridge that the pointer or the focus is on.
var item_in_question: Int? = none

live food_in_question =
  play.scene.props.first_where(prop => prop.item.id == @item_in_question)?.item.food

// Marks the recipes that have to do with an item.
pub fn look_up(id: Int?) { @item_in_question = id }

// A thing that's removed never hears the pointer or the focus leave, and its id may be used again.
// So a thing calls this as it appears.
pub fn forget(id: Int) {
  if @item_in_question == id { @item_in_question = none }
}

live dishes = possible_dishes(play.game.puzzle.fridge)

pub view Cookbook() {
  <section class="cookbook paper" class.packed={@dishes.size > 8} aria-labelledby="cookbook-title">
    <h2 id="cookbook-title">"Tonight's cookbook"</h2>
    <Pages/>
  </section>
}

// This is for windows where the cookbook is a scroll away from the fridge.
pub view CookbookDialog(on.close) {
  <dialog.Dialog class="held-open paper" aria-labelledby="recipes-title" on.close={on.close()}>
    <header>
      <h2 id="recipes-title">"Tonight's cookbook"</h2>
      <button class="key" on.click={on.close()}>"Close"</button>
    </header>
    <div><Pages/></div>
  </dialog.Dialog>
}

view Pages() {
  <p class="preface">"Neighbors cook in any order. A dish comes apart in the order shown."</p>
  <ul class="recipes">
    for dish in @dishes { <Recipe dish={dish}/> }
  </ul>
  <Stocktake/>
}

view Recipe(dish: Food) {
  is_marked = @food_in_question is some(food) and (food == dish or dish.recipe.has(food))

  <li
    class="recipe"
    class.marked={is_marked}
    class.wanted={play.game.puzzle.dinner.has(dish)}
    tabindex="0"
    data-tip={dish.recipe_text()}
  >
    <span class="plate"><Picture food={dish}/></span>
    <b>{dish.label}</b>
    <span class="sr-only">" is {dish.recipe_text()}"</span>
    for at, part in dish.recipe key at {
      <span class="part"><Picture food={part}/></span>
    }
  </li>
}

view Stocktake() {
  <h3 class="eyebrow">"In there somewhere"</h3>
  <ul class="stock">
    for basic, count in stocktake(play.game.fridge) {
      <li tabindex="0" data-tip="{basic.label} × {count}, counting any inside dishes">
        <Picture food={basic}/>"{count}"<span class="sr-only">" {basic.label}"</span>
      </li>
    }
  </ul>
}
