// The top of the fridge, which shows the opening, the par and whether a hint has been used.
import ../play
import ../rules/score { most_stars }
import ./stars { Stars }

pub view Dashboard() {
  // An opening counts from the moment that the door swings open on an unfinished dinner.
  live opening =
    play.game.openings() + (if play.game.is_won() or play.scene.is_shut { 0 } else { 1 })

  <div class="dashboard">
    <p class="gauge" id="opening">"Opening " <b>"{@opening}"</b></p>
    // A screen reader only reads out changes to a status that was already there.
    <div role="status">
      if play.game.is_hinted {
        <HintUsed/>
      } else {
        <span class="make" aria-hidden="true">"Uncook-o-Matic"</span>
      }
    </div>
    <p class="gauge" id="par">"Par " <b>"{play.game.puzzle.par}"</b></p>
  </div>
}

view HintUsed() {
  <div class="hint-used">
    <p>"Hint used"</p>
    <div class="ceiling"><Stars count={most_stars - 1}/>" at most"</div>
  </div>
}
