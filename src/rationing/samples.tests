// Short ways to write machines and outings, and to read the answers, for the other tests.
import time { DayNumber }
import ../report
import ./collection { Collection }
import ./machine { Allowance, Machine, Part, WindowDays }
import ./outing { Measure, Outing, Units }
import ./request { Request }
import ./span { Span }

pub fn visit(first: DayNumber, last: DayNumber) -> Outing { Outing { dates: Span { first, last } } }

pub fn cranked(first: DayNumber, last: DayNumber, turns_per_day: Units) -> Outing {
  Outing { ..visit(first, last), turns_per_day }
}

pub fn on(dates: Str, turns_per_day: u16 = 0) -> Outing {
  Outing { dates: Span.read(dates) else panic("those are dates"), turns_per_day }
}

pub fn limited(name: Str, measure: Measure, limit: Units, window_days: WindowDays) -> Part {
  Part { name, allowances: [Allowance { measure, limit, window_days }] }
}

pub fn original(name: Str, take parts: List<Part>, take booked: List<Outing> = []) -> Machine {
  Machine { name, kind: :original, parts, booked }
}

pub fn asking(machine: Str, outing: Outing) -> Request {
  Request { id: "show", rank: 1, purpose: :demonstration, machine, outing }
}

// Each request's id and verdict, and then the report's lines for what's given and for its limits.
pub fn answers(machines: [Machine], requests: [Request]) -> List<Text> {
  var museum = Collection(machines), lines = List<Text>()
  for decision in museum.allocate(requests) {
    lines.push("{decision.request.id} {decision.verdict().name}")
    for line in report.as_text([decision]).lines()[1..] {
      if not line.starts_with("  asked:") { lines.push(line.trim()) }
    }
  }

  lines
}
