// The notice of a dead end, with the way back.
import ../play
import ./night_log

pub view Advice() {
  if play.is_dead_end(play.place) and not play.scene.is_shut {
    <div class="advice notice" role="alert">
      <p><b>"Dead end."</b> " Dinner can't be made from here."</p>
      <WayBack to={play.last_hope}/>
    </div>
  }
}

view WayBack(to: Int) {
  <button class="key" on.click={night_log.go_to(to)}>
    "Go back {(play.place - to).with_noun("opening", "openings")}"
  </button>
}
