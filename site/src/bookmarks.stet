// What the browser keeps of each half-played evening, and when. Each evening has a key of its own,
// so tabs on different evenings never write over each other. On the same evening, the last change
// wins.
import json { Json }
import ./evenings { Evening }
import ./rules/game { Game, Logbook, Puzzle }
import ./rules/moves { Move }

// What was kept before there was a log has no `later`, and a try with no hint has no `is_hinted`.
data Bookmark { moves: List<Move>, later: List<Move> = [], is_hinted: Bool? = none }
Bookmark is Json { is_saved = true }

// Whether the last log that this try gave the browser had a hint, and was refused.
var was_hint_refused = false

// Takes up an evening where it was left, or else fresh.
pub fn resume(evening: Evening, puzzle: Puzzle) -> Game {
  @was_hint_refused = false
  Game.resumed(puzzle, load(evening))
}

// A step that leaves the log, the place and the hint as they were isn't kept, since another tab may
// have kept something newer.
pub fn keep_change(evening: Evening, before: Logbook, game: Game) {
  if game.logbook() != before { keep_whole_try(evening, game) }
}

// A hint goes onto whatever a return would take up, which may be another tab's newer log.
pub fn keep_hint(evening: Evening, game: Game) {
  kept = load(evening)
  if kept == game.logbook() { return }

  // The refusal dropped this try's log, which may have made room. A bare hint mustn't replace it.
  if @was_hint_refused and kept.is_fresh() { return keep_whole_try(evening, game) }
  taken_up = Game.resumed(game.puzzle, kept).logbook()
  keep(evening, Logbook { ..taken_up, is_hinted: true })
}

// An evening that's left served opens fresh.
fn keep_whole_try(evening: Evening, game: Game) {
  keep(evening, if game.is_won() { Logbook {} } else { game.logbook() })
}

// If the browser refuses a log, the game goes on, and what was kept before stays. But a return
// mustn't shed a refused hint, so then an older log that has no hint is dropped.
fn keep(evening: Evening, log: Logbook) {
  is_saved = save(evening, log)
  @was_hint_refused = log.is_hinted and not is_saved
  if @was_hint_refused and not load(evening).is_hinted { _ = save(evening, Logbook {}) }
}

fn key_for(evening: Evening) -> Text { "uncooking-fridge.moves.{evening.fragment()}" }

// It's fresh if what's kept can't be read. Nothing says that its moves are legal.
fn load(evening: Evening) -> Logbook {
  text = Storage.get(:local, key_for(evening)) else return Logbook {}
  kept = json.try_decode<Bookmark>(text) else return Logbook {}
  Logbook { moves: kept.moves, later: kept.later, is_hinted: kept.is_hinted == true }
}

// Returns false if the browser refuses it. A fresh log just removes the key, so it needs no room.
fn save(evening: Evening, log: Logbook) -> Bool {
  is_hinted = if log.is_hinted { some(true) } else { none }
  kept = Bookmark { moves: log.moves, later: log.later, is_hinted }
  text = if log.is_fresh() { none } else { some(json.encode(kept)) }
  Storage.set(:local, key_for(evening), text)
}
