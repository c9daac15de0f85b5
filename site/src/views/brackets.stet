// Rings each group of neighbors that will cook, and shows what it will become.
import ../art/picture { Picture }
import ../play
import ../rules/forecast { Batch }
import ../scene { cell_width }
import ./motion { Entrance }

pub view Brackets() {
  for batch in play.forecast.batches key batch.ids[0] { <Bracket batch={batch}/> }
}

view Bracket(batch: Batch) {
  props = play.scene.props.filter(prop => batch.ids.has(prop.item.id))
  (x, y) = props.map(prop => play.scene.corner_of(prop)).min() else return

  <Entrance
    class="bracket"
    aria-hidden="true"
    style.--x="{x}"
    style.--y="{y}"
    style.--width="{props.size * cell_width}"
  >
    <span class="outcome">
      for at, dish in batch.dishes key at {
        if at > 0 { <span>"→"</span> }
        <span class="thumbnail"><Picture food={dish}/></span>
        if at == batch.dishes.size - 1 { <b>{dish.label}</b> }
      }
    </span>
  </Entrance>
}
