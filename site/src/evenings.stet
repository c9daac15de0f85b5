// Names each puzzle that the page can show, for people and in its address.
import ./rules/nights { Night, all_nights }
import ./rules/potluck { potluck_night }

pub const weekdays: List<Text> = [
  "Monday", "Tuesday", "Wednesday", "Thursday", "Friday", "Saturday", "Sunday",
]

pub type NightNumber = Int where 1 <= it <= all_nights.size

const potluck_count = 99_999

type PotluckNumber = Int where 1 <= it <= potluck_count

pub type Evening = planned(NightNumber) | potluck(PotluckNumber)

// Reads what follows the # in an address, such as "night-3".
pub fn Evening.parse(fragment: Str) -> Evening? {
  (kind, some(digits)) = fragment.cut('-') else return none
  number = try digits.to_int()
  match kind {
    "night" => Evening.planned(try NightNumber.of(number))
    "potluck" => Evening.potluck(try PotluckNumber.of(number))
    else => none
  }
}

pub fn Evening.fragment(self) -> Text {
  match self {
    :planned(number) => "night-{number}"
    :potluck(number) => "potluck-{number}"
  }
}

pub fn Evening.caption(self) -> Text {
  match self {
    :planned(number) => "{weekdays[(number - 1) % 7]}, week {number.ceil_div(7)}"
    :potluck(number) => "Potluck no. {number}"
  }
}

pub fn Evening.night(self) -> Night {
  match self {
    :planned(number) => all_nights[number - 1]
    :potluck(number) => potluck_night(number)
  }
}

// Once the meal plan has run out, every night is a potluck.
pub fn Evening.next(self) -> Evening {
  if self is :planned(number) and number < all_nights.size {
    :planned(number + 1)
  } else {
    random_potluck()
  }
}

pub fn random_potluck() -> Evening { :potluck(Random.below(potluck_count) + 1) }
