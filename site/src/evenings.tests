test "an evening's address leads back to it" (evening: Evening) {
  expect Evening.parse(evening.fragment()) == evening
}

expect Evening.parse(each("", "night", "night-", "night-0", "night-22", "night-x", "day-1")) is none
expect Evening.planned(7).caption() == "Sunday, week 1"
expect Evening.planned(8).caption() == "Monday, week 2"
