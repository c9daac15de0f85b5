// The game that's being played, and what the player can do to it.
import browser
import ./bookmarks
import ./rules/cooking { Item }
import ./rules/forecast { forecast_for }
import ./rules/game { Game, Puzzle }
import ./rules/hindsight { dishes_taken, last_hope_in }
import ./rules/hint { Hint, buy_hint }
import ./rules/nights { all_nights }
import ./scene { Scene, scene_of }
import ./sound
import ./staging { Beat, cooking_beats, spreading_beats }
import ./tonight

pub var game = Game(all_nights[0].puzzle())

// A move changes the game at once, and its animation only catches up. So the animation can be cut
// short at any beat, and nothing is lost.
var passing_scene: Scene? = none

// A hint lasts until the game next changes.
pub var hint: Hint? = none

// Asking again has to show the same answer again, even at a dead end, where nothing else changes.
pub var hints_asked = 0

// This is true from a return to an evening that has moves, or a choice of a place in the log, until
// the player's next step. Nothing is animated meanwhile, as views/motion.stet explains.
pub var has_jumped = false

pub live scene = @passing_scene else scene_of(@game.fridge)
pub live is_at_rest = @passing_scene is none
pub live is_served = @game.is_won() and @is_at_rest
pub live forecast = forecast_for(@game.fridge)
pub live can_take_back = @game.can_take_back()
pub live can_redo = not @game.later.is_empty()
pub live can_start_over = @game.can_start_over()
pub live can_shut = @game.can_shut() and not @scene.is_shut
pub live can_hint = not @game.is_won() and not @scene.is_shut

// These change less often than the game does, so a pick doesn't go through the whole log again.
live puzzle = @game.puzzle
pub live log = @game.all_moves()
pub live place = @game.openings()
pub live dishes_in_log = dishes_taken(@puzzle, @log)
pub live last_hope = last_hope_in(@puzzle, @log)

pub fn is_dead_end(place: Int) -> Bool { place > @last_hope }

action perform(beats: List<Beat>) {
  restart if running

  @hint = none
  @has_jumped = false
  for beat in beats {
    @passing_scene = beat.scene
    sound.play_cue(beat.cue)
    await sleep(beat.cue.length)
  }

  @passing_scene = none
}

fn cut_short() {
  perform.stop()
  @hint = none
  @has_jumped = false
  @passing_scene = none
}

// Every change to the log or the place goes through here, so that the browser can keep it.
fn change_log(step: fn(edit Game)) {
  cut_short()
  before = @game.logbook()
  step(edit @game)
  bookmarks.keep_change(tonight.evening, before, @game)
}

pub fn begin(puzzle: Puzzle) {
  cut_short()
  @game = bookmarks.resume(tonight.evening, puzzle)
  @has_jumped = @game.logbook().has_moves()
}

// Behind the shut door, the game is already at the next opening, where an id may be another food's.
pub fn can_pick(item: Item) -> Bool { not @scene.is_shut and @game.can_uncook(item.id) }

pub fn pick(item: Item) {
  if not can_pick(item) or not @game.uncook(item.id) { return }
  perform(spreading_beats(@game.as_opened, item, @game.fridge))

  // The dish's own button has gone, and shutting the door is what comes next. In a short window,
  // scrolling to that button would hide the move.
  document.element("button#go-on").focus(prevent_scroll: true)
}

pub fn shut_door() {
  if not @can_shut { return }
  open = copy @game.fridge
  change_log(it => { _ = it.shut_door() })
  perform(cooking_beats(open))
}

pub fn take_back() {
  if @can_take_back { change_log(it => it.take_back()) }
}

pub fn redo() {
  if @can_redo { change_log(it => it.go_to(it.openings() + 1)) }
}

pub fn start_over() {
  if @can_start_over { change_log(it => it.start_over()) }
}

pub fn go_to(place: Int) {
  change_log(it => it.go_to(place))
  @has_jumped = true
}

// A hint is about the whole opening, so any dish that's been taken apart goes back first. At a
// dead end there's none, and the notice stands.
pub fn ask_for_hint() {
  if not @can_hint { return }
  cut_short()
  @game.put_back()
  @hint = buy_hint(edit @game)
  if @hint is not none { bookmarks.keep_hint(tonight.evening, @game) }
  @hints_asked += 1
}
