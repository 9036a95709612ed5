test "a walk is stretched, and then rounded up" {
  pace = Pace {}
  expect pace.walk_minutes(0) == 0
  expect pace.walk_minutes(1) == 1
  expect pace.walk_minutes(300) == 9
  expect pace.walk_minutes(301) == 10
}

test "a round that's only partly full takes as long as any other" {
  pace = Pace {}
  expect pace.turn_minutes(:stall, 1) == 45
  expect pace.turn_minutes(:stall, 4) == 12
  expect pace.turn_minutes(:stall, 99) == 2
}

test "a head count grows with the class" {
  expect Pace { children: 1 }.head_count_minutes() == 1
  expect Pace { children: 30 }.head_count_minutes() == 2
  expect Pace { children: 31 }.head_count_minutes() == 3
}
