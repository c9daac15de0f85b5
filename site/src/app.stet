import widgets/tooltips
import ./keys
import ./play
import ./views/masthead { Masthead }
import ./views/served { Served }
import ./tonight
import ./views/commentary { Commentary }
import ./views/cookbook { Cookbook }
import ./views/order { Order }
import ./views/controls { Controls }
import ./views/fridge_view { FridgeView }

view Page() {
  <main class="kitchen light" on.keydown={keys.press(event)}>
    <div class="noticeboard">
      <Masthead/>
      <Order/>
      <Commentary/>
    </div>
    <FridgeView key={tonight.evening.fragment()}/>
    <Controls/>
    <Cookbook/>
    if play.is_served { <Served/> }
    <tooltips.Tooltips/>
  </main>
}
