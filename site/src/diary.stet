// The player's best result for each evening, which the browser keeps.
import json { Json }
import storage
import ./evenings { Evening }
import ./rules/nights { all_nights }
import ./rules/score { Score }

// The keys are the evenings' fragments, such as "night-3".
data Diary { fewest_openings: Map<Text, Int> = Map() }
Diary is Json

fn Diary.record(edit self, evening: Str, openings: Int) {
  claim @fewest_openings.get(evening)
    == min(openings, (old @fewest_openings).get(evening) else openings)
  claim every other, fewest in @fewest_openings {
    other == evening or (old @fewest_openings).get(other) == fewest
  }

  // No best result is ever lost, or gets worse.
  claim every other, was in old @fewest_openings {
    @fewest_openings.get(other) is some(now) and now <= was
  }

  edit fewest = @fewest_openings.get_or_insert(evening, openings)
  fewest = min(fewest, openings)
}

live diary = storage.slot("uncooking-fridge.diary", Diary {})

// The stars that each planned night has earned, in order.
pub live stars = List.filled_by(all_nights.size, at => {
  openings = fewest_openings(:planned(at + 1)) else return 0
  Score { openings }.stars(all_nights[at].par)
})

pub live first_unserved = @stars.find(0).map(at => Evening.planned(at + 1))

pub fn fewest_openings(evening: Evening) -> Int? {
  @diary.value.fewest_openings.get(evening.fragment())
}

pub fn record(evening: Evening, openings: Int) {
  @diary.change(it => it.record(evening.fragment(), openings))
}
