// The proofs stop at a Decision, so these check that what's printed says the same.
import ./rationing/collection { Collection }
import ./rationing/machine { Allowance, Machine, Part }
import ./rationing/obstacle { Obstacle }
import ./rationing/samples { asking, cranked, limited, original, visit }
import ./rationing/request { Request }

// The mill is out on day 0, and its sister's gear and crank cut both the days and the turns.
fn decided(outing: Outing) -> List<Decision> {
  parts: List<Part> = [Part { name: "case" }, Part { name: "manual", is_paper: true }]
  var museum = Collection([
    Machine { ..original("mill", parts, [visit(0, 0)]), substitutes: ["sister"] },
    original("sister", [limited("crank", :turns, 1, 1), limited("gear", :turns, 2, 7)]),
  ])
  museum.allocate([asking("mill", outing)])
}

test "every limit is printed in order, with its own machine" {
  decisions = decided(cranked(0, 4, 3))
  expect as_text(decisions) == """
    show (demonstration, rank 1): substituted
      asked: mill, 1970-01-01/1970-01-05 (5 days), 3 turns a day
      given: sister, 1970-01-01/1970-01-02 (2 days), 1 turn a day
      limit: case of mill is out on 1970-01-01
      limit: gear of sister allows 2 turns in the 7 days to 1970-01-03, and other outings use 0
      limit: crank of sister allows 1 turn on 1970-01-01, and other outings use 0

    """
  expect json.decode<List<DecisionJson>>(as_json(decisions))[0].limits
      .map(each => "{each.part} of {each.machine}")
    == ["case of mill", "gear of sister", "crank of sister"]
}

test "a request for papers isn't sent to a sister that has none" {
  expect as_text(decided(Outing { ..visit(0, 0), takes: :papers })) == """
    show (demonstration, rank 1): refused
      asked: the papers of mill, 1970-01-01 (1 day)
      limit: manual of mill is out on 1970-01-01

    """
}

test "the JSON has exactly the outing that was given, to be booked" (asked: Outing, given: Outing) {
  grant = Grant { machine: "sister", outing: given }
  printed = json.parse(as_json([Decision { request: asking("mill", asked), grant, limits: [] }]))
  entry = printed.root().item(0)
  expect entry.at("machine").text() == "sister"
  expect json.decode_strict<Outing>(entry.at("outing").json()) == given
}

test "the days that an outing may start on end the line that says what was asked" {
  request = Request { ..asking("mill", cranked(1, 2, 3)), may_start: visit(0, 9).dates }
  expect as_text([Decision { request, grant: none, limits: [] }]).lines()[1]
    == "  asked: mill, 1970-01-02/1970-01-03 (2 days), 3 turns a day, may start 1970-01-01/1970-01-10"
}

test "a limit with no date is printed with its allowance, as text and as JSON" {
  (allowance, reason) = each(
    (Allowance { measure: :turns, limit: 60, window_days: 1 }, "allows 60 turns on any day"),
    (
      Allowance { measure: :light, limit: 12000, window_days: 3650 },
      "allows 12000 lux-hours in any 3,650 days",
    ),
    (
      Allowance { measure: :handling, limit: 1, window_days: 2 },
      "allows 1 handling minute in any 2 days",
    ),
    (Allowance { measure: :travel, limit: 0, window_days: 30 }, "allows 0 km in any 30 days"),
  )
  limit = Limit {
    machine: "mill",
    obstacle: Obstacle { part: "lever", cause: :any_window(allowance) },
  }

  decision = Decision { request: asking("mill", visit(0, 0)), grant: none, limits: [limit] }
  expect as_text([decision]).lines()[2] == "  limit: lever of mill {reason}"
  expect json.decode_strict<List<DecisionJson>>(as_json([decision]))[0].limits
    == [LimitJson { machine: "mill", part: "lever", measure: allowance.measure, reason }]
}
