// Requests that can't move: how they're cut, and which parts are named for it.
import ./explaining
import ./machine { Part }
import ./samples { answers, asking, cranked, limited, lit, on, original, research, visit }

// The best fit, and the parts that set its limits.
fn fit(take parts: List<Part>, request: Request) -> (Outing?, List<Text>) {
  ledger = Ledger(original("mill", parts, [visit(500, 500)]))
  var outlook = Outlook(ledger, request.possible_dates())
  best = best_from(edit outlook, request, request.outing.dates.first)
  (best, explaining.limits(edit outlook, request, best).map(obstacle => obstacle.part))
}

const gear = limited("gear", :turns, 100, 365)

expect fit([gear], asking("mill", cranked(1, 10, 10))) == (cranked(1, 10, 10), [])

test "days are cut before turns" {
  expect fit([gear], asking("mill", cranked(1, 10, 30))) == (cranked(1, 3, 30), ["gear"])
}

test "turns are cut when the fewest days are still too many" {
  expect fit([gear], asking("mill", cranked(1, 1, 250))) == (cranked(1, 1, 100), ["gear"])
  expect fit([gear], Request { ..asking("mill", cranked(1, 7, 30)), min_days: 7 })
    == (cranked(1, 7, 14), ["gear"])
}

test "nothing is offered below the least that's of use" {
  expect fit([gear], Request { ..asking("mill", cranked(1, 1, 250)), min_turns_per_day: 101 })
    == (none, ["gear"])
  expect fit([limited("gear", :turns, 0, 1)], asking("mill", cranked(1, 1, 5))) == (none, ["gear"])
}

test "one part may limit the days, and another the turns" {
  parts: List<Part> = [limited("crank", :turns, 20, 1), gear]
  expect fit(parts, asking("mill", cranked(1, 10, 30))) == (cranked(1, 5, 20), ["gear", "crank"])
}

test "a booking of papers shortens only an outing that takes them" {
  case = limited("case", :light, 12000, 365)
  november = Outing { ..lit("2026-11-01/2026-11-20", 400), takes: :papers }
  machine = original("A", [case, Part { ..case, name: "manual", is_paper: true }], [november])
  march = lit("2027-03-01/2027-03-30", 400)
  expect answers([machine], [research("A", march)]) == [
    "study shortened",
    "given: A, 2027-03-01/2027-03-10 (10 days), 400 lux-hours a day",
    "limit: manual of A allows 12000 lux-hours in the 365 days to 2027-03-11, and other outings use 8000",
  ]
  expect answers([machine], [research("A", Outing { ..march, takes: :machine })])[0]
    == "study granted"
}

test "an outing ends in time to rest before the next" {
  expect fit([Part { name: "case", rest_days: 9 }], asking("mill", visit(480, 600)))
    == (visit(480, 490), ["case"])
}

test "a long loan may fit where a short one would travel too often" {
  frame = limited("frame", :travel, 300, 30)
  loan = Outing { ..visit(450, 520), km_each_way: 200 }
  expect fit([frame], asking("mill", loan)).0?.dates.last == 499
  expect fit([frame], asking("mill", Outing { ..visit(480, 520), km_each_way: 200 })).0 is none
}

test "a refusal names what stops the short loans, and what stops the long ones" {
  parts: List<Part> = [Part { name: "case" }, limited("frame", :travel, 300, 30)]
  loan = asking("mill", Outing { ..visit(480, 520), km_each_way: 200 })
  expect fit(parts, loan) == (none, ["frame", "case"])
  expect fit(parts, Request { ..loan, min_days: 41 }) == (none, ["case"])
}

test "a limit isn't named if another rules out all that it does" {
  parts: List<Part> = [gear, Part { name: "case", rest_days: 14 }]
  expect fit(parts, asking("mill", cranked(510, 599, 30))) == (none, ["case"])
}

test "a part that cuts the turns is named, wherever it is in the list" {
  parts: List<Part> = [gear, limited("crank", :turns, 20, 1)]
  expect fit(parts, asking("mill", cranked(1, 10, 30))) == (cranked(1, 5, 20), ["gear", "crank"])
}

test "a loan that's refused for a part's rest isn't blamed on travel that it has room for" {
  frame = limited("frame", :travel, 300, 30)
  loan = asking("mill", Outing { ..visit(510, 599), km_each_way: 200 })
  expect fit([frame], loan) == (loan.outing, [])
  expect fit([frame, Part { name: "case", rest_days: 14 }], loan) == (none, ["case"])
}

test "the largest number of turns is cut to the limit" {
  expect fit([gear], asking("mill", cranked(1, 2, Int.max_value()))).0 == cranked(1, 1, 100)
}
