import widgets/tooltips
import ./tonight
import ./views/commentary { Commentary }
import ./views/cookbook { Cookbook }
import ./views/order { Order }
import ./views/controls { Controls }
import ./views/fridge_view { FridgeView }

view Page() {
  <main class="kitchen light">
    <div class="noticeboard">
      <header class="masthead"><h1>"The " <em>"Un"</em> "cooking Fridge"</h1></header>
      <Order/>
      <Commentary/>
    </div>
    <FridgeView key={tonight.evening.fragment()}/>
    <Controls/>
    <Cookbook/>
    <tooltips.Tooltips/>
  </main>
}
