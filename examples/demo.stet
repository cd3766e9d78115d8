// Uses the library without the command: a gala asks for more turns than the gear has left.
import ../rationing { Allowance, Collection, Machine, Outing, Part, Request, Span }

fn turning(dates: Str, turns_per_day: u16) -> Outing {
  Outing { dates: Span.read(dates) else panic("that's a date"), turns_per_day }
}

fn main() {
  yearly = Allowance { measure: :turns, limit: 500, window_days: 365 }
  var museum = Collection([
    Machine {
      name: "mill",
      kind: :original,
      parts: [Part { name: "gear", rest_days: 14, allowances: [yearly] }],
      booked: [turning("2026-10-12", 380)],
    },
  ])

  outing = turning("2027-02-06", 200)
  gala = Request { id: "gala", rank: 1, purpose: :demonstration, machine: "mill", outing }
  for decision in museum.allocate([gala]) {
    Console.print("{decision.request.id}: {decision.verdict().name}")
    if decision.grant is some(grant) { Console.print("{grant.outing.turns_per_day} turns") }
    for limit in decision.limits { Console.print("limited by the {limit.obstacle.part}") }
  }
}
