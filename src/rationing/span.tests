expect time.Date.from_day_number(last_day_of_calendar).plus_days(1) is none
expect Span.read("1970-01-02/1970-01-04") == Span { first: 1, last: 3 }
expect Span.read("2028-02-28/2028-03-01")?.days() == 3
expect Span.read("2027-03-01")?.days() == 1

test "text that isn't a run of days is refused" {
  expect Span.read(each("", "2027-02-29", "2027-03-01/", "2027-03-02/2027-03-01")) is none
}

test "a span reads back from its text" (span: Span) { expect Span.read("{span}") == span }
