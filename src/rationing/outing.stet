// One time that a machine leaves its store, and the wear that this puts on it.
import json { Json }
import ./rules
import ./span { Span }

// Wear is counted in whole units.
pub type Units = Int where it >= 0

pub table Measure | unit: Str         | units: Str {
  turns           | "turn"            | "turns"
  light           | "lux-hour"        | "lux-hours"
  handling        | "handling minute" | "handling minutes"
  travel          | "km"              | "km"
}

// What goes out: the machine with its papers, or just one of the two.
pub type Takes = everything | machine | papers

pub data Outing is Json {
  dates: Span,
  takes: Takes = :everything,
  turns_per_day: Units = 0,
  lux_hours_per_day: Units = 0,
  handling_minutes_per_day: Units = 0,
  km_each_way: Units = 0,
} where takes != :papers or turns_per_day == 0, "can't turn the crank if it takes only papers"

internal fn Outing.first_days(self, count: Int) -> Outing {
  require 1 <= count <= @dates.days()

  Outing { ..self, dates: @dates.first_days(count) }
}

// The wear that the outing causes on the days `from` to `to`, including both. It's an i128 because
// any daily amount may be multiplied by any number of days.
pub fn Outing.wear(self, measure: Measure, from: Int, to: Int) -> i128 {
  claim result == rules.wear_between(self, measure, from, to)

  if not @dates.touches(from, to) { return 0 }
  days = i128(min(to, @dates.last) - max(from, @dates.first) + 1)
  match measure {
    :turns => days * @turns_per_day
    :light => days * @lux_hours_per_day
    :handling => days * @handling_minutes_per_day
    :travel => {
      way_out: i128 = if from <= @dates.first { @km_each_way } else { 0 }
      way_back: i128 = if @dates.last <= to { @km_each_way } else { 0 }
      way_out + way_back
    }
  }
}
