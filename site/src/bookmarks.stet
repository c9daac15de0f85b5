// The log of each half-played evening, which the browser keeps. Each evening has a key of its
// own, so tabs on different evenings never write over each other.
import json { Json }
import ./evenings { Evening }
import ./rules/game { Logbook }
import ./rules/moves { Move }

// What was kept before there was a log has no `later`, and a try with no hint has no `is_hinted`.
data Bookmark { moves: List<Move>, later: List<Move> = [], is_hinted: Bool? = none }
Bookmark is Json { is_saved = true }

fn key_for(evening: Evening) -> Text { "uncooking-fridge.moves.{evening.fragment()}" }

// It's empty if what's kept can't be read. Nothing says that its moves are legal.
pub fn log_for(evening: Evening) -> Logbook {
  text = Storage.get(:local, key_for(evening)) else return Logbook {}
  kept = json.try_decode<Bookmark>(text) else return Logbook {}
  Logbook { moves: kept.moves, later: kept.later, is_hinted: kept.is_hinted == true }
}

// Returns false if the browser won't store it. What was kept before then stays, unless a return
// would take it up without this log's hint.
pub fn keep(evening: Evening, log: Logbook) -> Bool {
  is_hinted = if log.is_hinted { some(true) } else { none }
  kept = Bookmark { moves: log.moves, later: log.later, is_hinted }
  text = if log.is_fresh() { none } else { some(json.encode(kept)) }
  if Storage.set(:local, key_for(evening), text) { return true }
  if log.is_hinted and not log_for(evening).is_hinted {
    _ = Storage.set(:local, key_for(evening), none)
  }

  false
}
