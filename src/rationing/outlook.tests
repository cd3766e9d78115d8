import ./samples { cranked, limited, original, visit }

fn Ledger.obstacle(self, outing: Outing) -> Obstacle? {
  var outlook = Outlook(self, outing.dates)
  outlook.obstacle(outing)
}

// Promises the outing, or else returns what's in its way.
fn Ledger.try_grant(edit self, outing: Outing) -> Obstacle? {
  if @obstacle(outing) is some(found) { return found }
  @grant(outing)
  none
}

// Its gear may take 100 turns in any 10 days.
fn geared(take booked: List<Outing>) -> Ledger {
  Ledger(original("mill", [Part { name: "case" }, limited("gear", :turns, 100, 10)], booked))
}

// The last day of the window that's short, and what's already used in it.
fn short_window(obstacle: Obstacle?) -> (Int, i128)? {
  :allowance(found) = (try obstacle).cause else return none
  (found.window_end, found.used)
}

test "an allowance can be used to its last unit" {
  var ledger = geared([cranked(0, 0, 60)])
  expect ledger.try_grant(cranked(5, 5, 41))?.part == "gear"
  expect ledger.try_grant(cranked(5, 5, 40)) is none
  expect short_window(ledger.try_grant(cranked(6, 6, 1))) == (6, 100)
  expect ledger.granted == [cranked(5, 5, 40)]
}

test "past use stops counting when the window has rolled past it" {
  ledger = geared([cranked(0, 0, 100)])
  expect short_window(ledger.obstacle(cranked(9, 9, 1))) == (9, 100)
  expect ledger.obstacle(cranked(10, 10, 100)) is none
}

test "a promise for a later date counts too" {
  ledger = geared([cranked(20, 20, 100)])
  expect short_window(ledger.obstacle(cranked(11, 11, 1))) == (20, 100)
  expect ledger.obstacle(cranked(10, 10, 100)) is none
}

test "a long outing may use more than the limit, if no one window does" {
  expect geared([]).obstacle(cranked(0, 999, 10)) is none
  expect short_window(geared([]).obstacle(cranked(0, 999, 11))) == (9, 0)
}

test "an overdrawn part can still go out, if that adds nothing to the overdraft" {
  ledger = geared([cranked(0, 0, 500)])
  expect ledger.obstacle(visit(1, 5)) is none
  expect short_window(ledger.obstacle(cranked(1, 5, 1))) == (1, 500)
}

test "papers are charged only when they go out" {
  manual = Part { ..limited("manual", :light, 50, 10), is_paper: true }
  lit = Outing { ..visit(0, 0), lux_hours_per_day: 51 }
  var ledger = Ledger(original("mill", [Part { name: "case" }, manual]))
  expect ledger.obstacle(Outing { ..lit, takes: each(:everything, :papers) })?.part == "manual"
  expect ledger.try_grant(Outing { ..lit, takes: :machine }) is none
  expect ledger.try_grant(Outing { ..visit(1, 1), lux_hours_per_day: 50 }) is none
}

test "the longest window reaches from one end of the calendar to the other" {
  gear = limited("gear", :turns, 100, 3_652_425)
  ledger = Ledger(original("mill", [gear], [cranked(2_932_896, 2_932_896, 100)]))
  expect short_window(ledger.obstacle(cranked(-719_528, -719_528, 1))) == (2_932_896, 100)
}

test "a part rests before and after each outing, whether booked or granted" {
  var ledger = Ledger(original("mill", [Part { name: "gear", rest_days: 3 }], [visit(10, 12)]))
  rest = Clash { other: Span { first: 10, last: 12 }, rest_days: 3 }
  expect ledger.obstacle(each(visit(0, 7), visit(11, 11), visit(0, 99), visit(15, 20)))
    == Obstacle { part: "gear", cause: :rest(rest) }
  expect ledger.try_grant(visit(0, 6)) is none
  expect ledger.try_grant(visit(16, 20)) is none
  expect ledger.try_grant(visit(23, 23)) is not none
  expect ledger.try_grant(visit(24, 24)) is none
}

test "a part that needs no rest still can't be in two places" {
  ledger = geared([visit(10, 12)])
  expect ledger.obstacle(visit(12, 13))?.part == "case"
  expect ledger.obstacle(visit(13, 13)) is none
}

test "the papers can be read while the machine is out without them" {
  parts: List<Part> = [Part { name: "case" }, Part { name: "manual", is_paper: true }]
  ledger = Ledger(original("mill", parts, [Outing { ..visit(0, 9), takes: :machine }]))
  expect ledger.obstacle(Outing { ..visit(5, 5), takes: :papers }) is none
  expect ledger.obstacle(visit(5, 5))?.part == "case"
}

test "of several parts in the way, the first in the machine's list is named" {
  gear = limited("gear", :turns, 5, 10)
  case = Part { name: "case", rest_days: 3 }
  outing = cranked(1, 1, 6)
  expect Ledger(original("mill", [gear, case], [visit(0, 0)])).obstacle(outing)?.part == "gear"
  expect Ledger(original("mill", [case, gear], [visit(0, 0)])).obstacle(outing)?.part == "case"
}

test "a part's rest is named before its allowances, with the earliest clash" {
  gear = Part { ..limited("gear", :turns, 5, 10), rest_days: 3 }
  ledger = Ledger(original("mill", [gear], [visit(7, 7), visit(3, 3)]))
  expect ledger.obstacle(cranked(5, 5, 6))?.cause
    == :rest(Clash { other: Span { first: 3, last: 3 }, rest_days: 3 })
}

test "a part's first allowance that's short is named, with the earliest of its fullest windows" {
  weekly = Allowance { measure: :turns, limit: 20, window_days: 7 }
  daily = Allowance { measure: :turns, limit: 5, window_days: 1 }
  ledger = Ledger(original("mill", [Part { name: "gear", allowances: [weekly, daily] }]))
  expect ledger.obstacle(cranked(1, 30, 6))?.cause
    == :allowance(Shortfall { allowance: weekly, window_end: 4, used: 0 })
}

test "a limit with no date stops just the outings that an unused part couldn't bear" {
  gear = limited("gear", each(Measure.all), each(0..8), each(1, 2, 3, 3_652_425))
  first = each(-719_528, 0, last_day_of_calendar - 3)
  outing = Outing {
    ..cranked(first, first + each(0..4), 2),
    lux_hours_per_day: 1,
    handling_minutes_per_day: 3,
    km_each_way: 3,
  }

  expect Obstacle { part: "gear", cause: :any_window(gear.allowances[0]) }.blocks(outing)
    == (Ledger(original("mill", [gear])).obstacle(outing) is not none)
}
