import widgets/tooltips
import ./play
import ./views/masthead { Masthead }
import ./views/served { Served }
import ./tonight
import ./views/commentary { Commentary }
import ./views/cookbook { Cookbook }
import ./views/order { Order }
import ./views/controls { Controls }
import ./views/fridge_view { FridgeView }

view Page() {
  <main class="kitchen light">
    <div class="noticeboard">
      <Masthead/>
      <Order/>
      <Commentary/>
    </div>
    <FridgeView key={tonight.evening.fragment()}/>
    <Controls/>
    <Cookbook/>
    if play.is_served { <Served/> }
    <tooltips.Tooltips/>
  </main>
}
