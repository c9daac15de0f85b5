// Names each puzzle that the page can show, for people and in its address.
import ./rules/nights { Night, all_nights }

pub const weekdays: List<Text> = [
  "Monday", "Tuesday", "Wednesday", "Thursday", "Friday", "Saturday", "Sunday",
]

pub type NightNumber = Int where 1 <= it <= all_nights.size

pub type Evening = planned(NightNumber)

// Reads what follows the # in an address, such as "night-3".
pub fn Evening.parse(fragment: Str) -> Evening? {
  (kind, some(digits)) = fragment.cut('-') else return none
  number = try digits.to_int()
  match kind {
    "night" => Evening.planned(try NightNumber.of(number))
    else => none
  }
}

pub fn Evening.fragment(self) -> Text {
  match self {
    :planned(number) => "night-{number}"
  }
}

pub fn Evening.caption(self) -> Text {
  match self {
    :planned(number) => "{weekdays[(number - 1) % 7]}, week {number.ceil_div(7)}"
  }
}

pub fn Evening.night(self) -> Night {
  match self {
    :planned(number) => all_nights[number - 1]
  }
}

pub fn Evening.next(self) -> Evening {
  match self {
    :planned(number) => :planned(NightNumber.of(number + 1) else 1)
  }
}
