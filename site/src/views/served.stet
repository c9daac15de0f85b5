// The table that's laid when dinner has been made.
import widgets/dialog
import ../art/picture { Picture }
import ../play
import ../rules/game { Game }
import ../sound
import ../tonight
import ./stars { Stars }

pub view Served() {
  var is_open = false

  // The pause lets the door swing open on the finished dinner.
  task lay_the_table {
    await sleep(700ms)
    @is_open = true
    sound.ring_dinner_bell()
  }

  if @is_open {
    <dialog.Dialog class="served paper" aria-labelledby="served-title" on.close={@is_open = false}>
      <p class="eyebrow">{tonight.evening.caption()}</p>
      <h2 id="served-title">"Dinner is served!"</h2>
      <div class="dining-room">
        for dish in play.game.puzzle.dinner {
          <span class="helping" role="img" aria-label={dish.label}><Picture food={dish}/></span>
        }
      </div>
      <div class="award">
        <Stars count={play.game.score().stars(play.game.puzzle.par)}/>
      </div>
      <p class="verdict">{verdict(play.game)}</p>
      <div class="choices">
        <button class="key" on.click={play.start_over()}>"Cook it again"</button>
        <button class="key main" autofocus on.click={tonight.move_on()}>"On to tomorrow"</button>
      </div>
    </dialog.Dialog>
  }
}

fn verdict(game: Game) -> Text {
  spent = game.openings().with_noun("opening", "openings")
  if game.openings() > game.puzzle.par { return "{spent}. It can be done in {game.puzzle.par}." }
  if game.is_hinted {
    return "{spent}, with a hint. Cook it again without one for three stars."
  }

  "{spent}. Nobody could do it in fewer."
}
