// The player's best result for each evening, which the browser keeps.
import json { Json }
import storage
import ./evenings { Evening }
import ./rules/nights { all_nights }
import ./rules/score { Score }

// The keys are the evenings' fragments, such as "night-3". Dinners made with a hint are noted apart
// from the rest, which include all those from when hints were free.
data Diary { fewest_openings: Map<Text, Int> = Map(), fewest_with_hint: Map<Text, Int> = Map() }
Diary is Json

fn Diary.record(edit self, evening: Str, score: Score) {
  claim @best(evening)
    == if (old self).best(evening) is some(was) and not score.beats(was) { was } else { score }
  claim every other: Text { other == evening or @best(other) == (old self).best(other) }

  // A dinner made with a hint is never noted as one without, or the other way round.
  claim if score.is_hinted {
    @fewest_openings == old @fewest_openings
  } else {
    @fewest_with_hint == old @fewest_with_hint
  }

  // No best result is ever lost, or gets worse. No dinner takes fewer openings than par.
  claim every other: Text {
    if (old self).best(other) is some(was) {
      @best(other) is some(now) and now.openings <= was.openings and every par: Size {
        if par <= now.openings { now.stars(par) >= was.stars(par) }
      }
    }
  }

  edit results = if score.is_hinted { @fewest_with_hint } else { @fewest_openings }
  edit fewest = results.get_or_insert(evening, score.openings)
  fewest = min(fewest, score.openings)
}

fn Diary.best(self, evening: Str) -> Score? {
  alone = @fewest_openings.get(evening).map(openings => Score { openings })
  hinted = Score { openings: @fewest_with_hint.get(evening) else return alone, is_hinted: true }
  if alone is some(score) and score.beats(hinted) { score } else { hinted }
}

live diary = storage.slot("uncooking-fridge.diary", Diary {})

// The stars that each planned night has earned, in order.
pub live stars = List.filled_by(all_nights.size, at => {
  score = best(:planned(at + 1)) else return 0
  score.stars(all_nights[at].par)
})

pub live first_unserved = @stars.find(0).map(at => Evening.planned(at + 1))

pub fn best(evening: Evening) -> Score? { @diary.value.best(evening.fragment()) }

pub fn record(evening: Evening, score: Score) {
  @diary.change(it => it.record(evening.fragment(), score))
}
