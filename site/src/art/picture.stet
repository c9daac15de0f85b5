import ../rules/food { Food }
import ./dishes
import ./ingredients

// A picture is only decoration, so whoever draws one also names the food in words.
pub view Picture(food: Food) {
  <svg
    class="picture"
    data-food={food.name}
    viewBox="0 0 100 100"
    aria-hidden="true"
    fill="none"
    stroke="#47302a"
    stroke-width="3"
    stroke-linecap="round"
    stroke-linejoin="round"
  >
    match food {
      :egg => <ingredients.Egg/>
      :milk => <ingredients.Milk/>
      :flour => <ingredients.Flour/>
      :cheese => <ingredients.Cheese/>
      :tomato => <ingredients.Tomato/>
      :berry => <ingredients.Berry/>
      :pickles => <ingredients.Pickles/>
      :mustard => <ingredients.Mustard/>
      :cake => <dishes.Cake/>
      :pancake => <dishes.Pancake/>
      :pizza => <dishes.Pizza/>
      :macaroni => <dishes.Macaroni/>
      :omelet => <dishes.Omelet/>
      :salad => <dishes.Salad/>
      :soup => <dishes.Soup/>
      :shake => <dishes.Shake/>
      :pasta => <dishes.Pasta/>
      :spaghetti => <dishes.Spaghetti/>
      :bread => <dishes.Bread/>
      :sandwich => <dishes.Sandwich/>
    }
  </svg>
}
