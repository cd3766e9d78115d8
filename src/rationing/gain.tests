import ./samples { asking, cranked }

const flexible = Request {
  ..asking("mill", cranked(10, 14, 3)),
  may_start: Span { first: 5, last: 15 },
}

expect gains(flexible, none, 7) == [Gain { shortest: cranked(7, 7, 1), last_end: 11 }]

test "nothing is a gain on what was asked" {
  expect gains(flexible, flexible.outing, each(5..16)).is_empty()
}

test "the same days are a gain from a nearer first day, or one that's as near and earlier" {
  best = cranked(12, 16, 3)
  expect gains(flexible, best, 11) == [Gain { shortest: cranked(11, 15, 3), last_end: 15 }]
  expect gains(flexible, best, 8) == [Gain { shortest: cranked(8, 12, 3), last_end: 12 }]
  expect gains(flexible, best, each(7, 12, 13)).is_empty()
}

test "more days come before more turns" {
  expect gains(flexible, cranked(10, 11, 2), 15) == [
    Gain { shortest: cranked(15, 17, 2), last_end: 19 },
    Gain { shortest: cranked(15, 15, 3), last_end: 16 },
  ]
}
