// Short ways to write machines and outings, for the other tests.
import time { DayNumber }
import ./machine { Allowance, Machine, Part, WindowDays }
import ./outing { Measure, Outing, Units }
import ./request { Request }
import ./span { Span }

pub fn visit(first: DayNumber, last: DayNumber) -> Outing { Outing { dates: Span { first, last } } }

pub fn cranked(first: DayNumber, last: DayNumber, turns_per_day: Units) -> Outing {
  Outing { ..visit(first, last), turns_per_day }
}

pub fn limited(name: Str, measure: Measure, limit: Units, window_days: WindowDays) -> Part {
  Part { name, allowances: [Allowance { measure, limit, window_days }] }
}

pub fn original(name: Str, take parts: List<Part>, take booked: List<Outing> = []) -> Machine {
  Machine { name, kind: :original, parts, booked }
}

pub fn asking(machine: Str, outing: Outing) -> Request {
  Request { id: "show", rank: 1, purpose: :demonstration, machine, outing }
}
