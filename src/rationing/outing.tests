const loan = Outing {
  dates: Span { first: 10, last: 14 },
  turns_per_day: 3,
  lux_hours_per_day: 400,
  handling_minutes_per_day: 20,
  km_each_way: 70,
}

test "daily wear counts for the days that are inside the period" {
  expect loan.wear(:turns, 0, 99) == 15
  expect loan.wear(:light, 0, 10) == 400
  expect loan.wear(:handling, 13, 99) == 40
  expect loan.wear(:turns, 11, 13) == 9
}

test "nothing counts outside the outing" {
  expect loan.wear(each(Measure.all), 0, 9) == 0
  expect loan.wear(each(Measure.all), 15, 99) == 0
}

test "travel counts on the first day and on the last" {
  expect loan.wear(:travel, 10, 10) == 70
  expect loan.wear(:travel, 11, 13) == 0
  expect loan.wear(:travel, 14, 14) == 70
  expect Outing { ..loan, dates: Span { first: 10, last: 10 } }.wear(:travel, 10, 10) == 140
}

test "the largest amounts are counted exactly" {
  most = Int.max_value()
  expect Outing { ..loan, turns_per_day: most }.wear(:turns, 0, 99) == i128(most) * 5
}
