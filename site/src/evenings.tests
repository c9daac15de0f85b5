test "an evening's address leads back to it" (evening: Evening) {
  expect Evening.parse(evening.fragment()) == evening
}

expect Evening.parse(each("", "night", "night-", "night-0", "night-22", "night-x", "day-1")) is none
expect Evening.planned(7).caption() == "Sunday, week 1"
expect Evening.planned(8).caption() == "Monday, week 2"

test "the last planned night is followed by a potluck" {
  expect Evening.planned(20).next() == :planned(21)
  expect Evening.planned(21).next() is :potluck(_)
}
