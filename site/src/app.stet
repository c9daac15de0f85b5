import widgets/tooltips
import ./keys
import ./play
import ./tonight
import ./views/commentary { Commentary }
import ./views/controls { Controls }
import ./views/cookbook { Cookbook }
import ./views/fridge_view { FridgeView }
import ./views/masthead { Masthead }
import ./views/night_log { NightLog }
import ./views/order { Order }
import ./views/served { Served }

view Page() {
  <main class="kitchen light" on.keydown={keys.press(event)}>
    <div class="noticeboard">
      <Masthead/>
      <Order/>
      <Commentary/>
    </div>
    <FridgeView key={tonight.evening.fragment()}/>
    <Controls/>
    <NightLog/>
    <Cookbook/>
    if play.is_served { <Served/> }
    <tooltips.Tooltips/>
  </main>
}
