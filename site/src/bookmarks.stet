// The moves of each half-played evening, which the browser keeps. Each evening has a key of its
// own, so tabs on different evenings never write over each other.
import json { Json }
import ./evenings { Evening }
import ./rules/moves { Move }

data Bookmark { moves: List<Move> }
Bookmark is Json { is_saved = true }

fn key_for(evening: Evening) -> Text { "uncooking-fridge.moves.{evening.fragment()}" }

// There are none if what's kept can't be read. Nothing says that they're legal.
pub fn moves_for(evening: Evening) -> List<Move> {
  text = Storage.get(:local, key_for(evening)) else return []
  json.try_decode<Bookmark>(text)?.moves else []
}

// If the browser won't store them, the game goes on all the same.
pub fn keep(evening: Evening, moves: [Move]) {
  text = if moves.is_empty() { none } else { some(json.encode(Bookmark { moves })) }
  _ = Storage.set(:local, key_for(evening), text)
}
