// What a dinner earns.

pub const most_stars = 3

// `is_hinted` says whether Hint pointed at a move during the try that made the dinner.
pub data Score { openings: Int, is_hinted: Bool = false }

pub fn Score.stars(self, par: Int) -> Int {
  claim 1 <= result <= most_stars
  claim (result == 3) == (@openings <= par and not @is_hinted)
  claim (result == 1) == (@openings > par + 2)

  if @openings <= par and not @is_hinted { 3 } else if @openings <= par + 2 { 2 } else { 1 }
}

pub fn Score.beats(self, other: Score) -> Bool {
  // That's by stars and then by openings, for any two dinners that a par allows.
  claim every par: Size {
    if par <= @openings and par <= other.openings {
      if result {
        @stars(par) >= other.stars(par) and @openings <= other.openings
      } else {
        @stars(par) <= other.stars(par) and @openings >= other.openings
      }
    }
  }

  (@openings, @is_hinted) < (other.openings, other.is_hinted)
}

expect [3, 4, 5, 6].map(openings => Score { openings }.stars(3)) == [3, 2, 2, 1]
expect [3, 4, 5, 6].map(openings => Score { openings, is_hinted: true }.stars(3)) == [2, 2, 2, 1]
