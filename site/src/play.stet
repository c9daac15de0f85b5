// The game that's being played, and what the player can do to it.
import extra/undo
import ./rules/cooking { Item }
import ./rules/game { Game, Puzzle }
import ./rules/nights { all_nights }
import ./scene { scene_of }

pub var game = Game(all_nights[0].puzzle())

// The game as each earlier opening found it.
var history = undo.History<Game>.new()

pub live scene = scene_of(@game.fridge)
pub live can_take_back = @game.choice is not none or @history.can_undo()

pub fn begin(puzzle: Puzzle) {
  @game = Game(puzzle)
  @history.clear()
}

pub fn start_over() { begin(copy @game.puzzle) }

pub fn pick(item: Item) { _ = @game.uncook(item.id) }

pub fn shut_door() {
  var before = @game
  if not @game.shut_door() { return }
  before.put_back()
  @history.record(before)
}

// Puts back the dish that's been taken apart, or else goes back one opening.
pub fn take_back() {
  if @game.choice is none { @history.undo(edit @game) } else { @game.put_back() }
}
