// Runs of whole days. They're kept as day numbers, since a tally subtracts a great many of them.
import time

pub const last_day_of_calendar: time.DayNumber = 2_932_896  // 9999-12-31

// From `first` to `last`, including both. Its text is "2027-03-01/2027-03-10", as in ISO 8601, or
// just "2027-03-01" for one day.
pub data Span { first: time.DayNumber, last: time.DayNumber } where first <= last

// Returns none if the dates are the wrong way round.
pub fn Span.between(first: time.Date, last: time.Date) -> Span? {
  first_day = first.day_number()
  last_day = last.day_number()
  if first_day > last_day { return none }
  Span { first: first_day, last: last_day }
}

pub fn Span.days(self) -> Int { @last - @first + 1 }

pub fn Span.each_day(self) -> List<time.DayNumber> {
  claim every day in result { @first <= day <= @last }
  claim every day: time.DayNumber {
    if @first <= day <= @last { result.get(day - @first) == day and result.has(day) }
  }

  List.filled_by(@days(), i => @first + i)
}

pub fn Span.first_days(self, count: Int) -> Span {
  require 1 <= count <= @days()

  Span { first: @first, last: @first + count - 1 }
}

pub fn Span.touches(self, from: Int, to: Int) -> Bool { max(from, @first) <= min(to, @last) }

// The clear days between the two, which is negative if they overlap.
pub fn Span.days_apart(self, other: Span) -> Int {
  max(other.first - @last, @first - other.last) - 1
}

pub Span is Shown, FromText {
  misfit = "must be a date, or a first and a last date such as 2027-03-01/2027-03-10"

  fn text(self) -> Text {
    first = time.Date.from_day_number(@first)
    last = time.Date.from_day_number(@last)
    if first == last { "{first}" } else { "{first}/{last}" }
  }

  fn read(text: Str) -> Span? {
    (first, last) = text.cut('/')
    Span.between(try time.Date.parse(first), try time.Date.parse(last else first))
  }
}
