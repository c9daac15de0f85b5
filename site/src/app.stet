import ./art/picture { Picture }
import ./rules/food { Food }

view Page() {
  <main class="row">
    for food in Food.all {
      <figure style.width="9rem"><Picture food={food}/><figcaption>{food.name}</figcaption></figure>
    }
  </main>
}
