// Short ways to write machines and outings, and to read the answers, for the other tests.
import time { DayNumber }
import ../report
import ./collection { Collection }
import ./machine { Allowance, Machine, Part, WindowDays }
import ./outing { Measure, Outing, Takes, Units }
import ./request { Purpose, Request }
import ./span { Span }

pub fn visit(first: DayNumber, last: DayNumber) -> Outing { Outing { dates: Span { first, last } } }

pub fn cranked(first: DayNumber, last: DayNumber, turns_per_day: Units) -> Outing {
  Outing { ..visit(first, last), turns_per_day }
}

pub fn on(dates: Str, turns_per_day: u16 = 0, takes: Takes = :everything) -> Outing {
  Outing { dates: Span.read(dates) else panic("those are dates"), turns_per_day, takes }
}

pub fn lit(dates: Str, lux_hours_per_day: u16) -> Outing {
  Outing { ..on(dates), lux_hours_per_day }
}

pub fn handled(dates: Str, handling_minutes_per_day: u16) -> Outing {
  Outing { ..on(dates), handling_minutes_per_day }
}

pub fn limited(name: Str, measure: Measure, limit: Units, window_days: WindowDays) -> Part {
  Part { name, allowances: [Allowance { measure, limit, window_days }] }
}

pub fn original(name: Str, take parts: List<Part>, take booked: List<Outing> = []) -> Machine {
  Machine { name, kind: :original, parts, booked }
}

// An original with one part, which has no allowance and needs no rest.
pub fn plain(name: Str, take booked: List<Outing> = []) -> Machine {
  original(name, [Part { name: "case" }], booked)
}

pub const manual = Part { ..limited("manual", :light, 12000, 365), is_paper: true }
pub const with_manual = original("A", [Part { name: "case" }, manual])

// Its lever allows 500 turns a year, and rests 14 days between outings.
pub fn thomas(take booked: List<Outing>) -> Machine {
  original("Thomas 1850", [Part { ..limited("lever", :turns, 500, 365), rest_days: 14 }], booked)
}

pub fn asking(machine: Str, outing: Outing) -> Request {
  Request { id: "show", rank: 1, purpose: :demonstration, machine, outing }
}

pub fn research(machine: Str, outing: Outing) -> Request {
  Request { ..asking(machine, outing), id: "study", purpose: :research }
}

pub fn exhibition(machine: Str, outing: Outing) -> Request {
  Request { ..asking(machine, outing), purpose: :exhibition }
}

// A request for Thomas 1850 that may begin on any day of `may_start`.
pub fn movable(outing: Outing, may_start: Str, purpose: Purpose = :demonstration) -> Request {
  Request { ..asking("Thomas 1850", outing), purpose, may_start: on(may_start).dates }
}

// Each request's id and verdict, and then the report's lines for what's given and for its limits.
pub fn answers(machines: [Machine], requests: [Request]) -> List<Text> {
  var museum = Collection(machines), lines = List<Text>()
  for decision in museum.allocate(requests) {
    lines.push("{decision.request.id} {decision.verdict().name}")
    for line in report.as_text([decision]).lines()[1..] {
      if not line.starts_with("  asked:") { lines.push(line.trim()) }
    }
  }

  lines
}
