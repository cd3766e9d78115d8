import ./machine { Part }
import ./outing { Outing }
import ./samples { asking, cranked, limited, original, visit }

const mill = original("mill", [limited("gear", :turns, 100, 365)])

fn ranked(id: Str, rank: Int, outing: Outing) -> Request {
  Request { ..asking("mill", outing), id, rank }
}

fn verdicts(decisions: [Decision]) -> Text {
  decisions.map(each => "{each.request.id} {each.verdict().name}").join(", ")
}

test "requests are served by rank, whatever their dates, and ties in the order given" {
  var museum = Collection([mill])
  decisions = museum.allocate([
    ranked("school", 2, cranked(5, 5, 60)),
    ranked("film", 2, cranked(1, 1, 60)),
    ranked("gala", 1, cranked(9, 9, 60)),
  ])
  expect verdicts(decisions) == "gala granted, school shortened, film refused"
  expect decisions[1].grant == Grant { machine: "mill", outing: cranked(5, 5, 40) }
  expect decisions.map(each => each.limits.map(limit => limit.obstacle.part))
    == [[], ["gear"], ["gear"]]
}

test "a grant counts in later calls" {
  var museum = Collection([mill])
  _ = museum.allocate([ranked("gala", 9, cranked(9, 9, 100))])
  expect verdicts(museum.allocate([ranked("film", 1, cranked(1, 1, 1))])) == "film refused"
}

test "mistakes in the machines are refused" {
  gear = Part { name: "gear" }
  expect Collection([mill, mill]) fails :repeated_machine("mill")
  expect Collection([original("mill", [gear, gear])]) fails :repeated_part("mill", "gear")
  expect Collection([original("mill", [])]) fails :no_parts("mill")
  expect Collection([original("mill", [Part { ..gear, is_paper: true }])]) fails :no_parts("mill")
}

test "a mistake in one request leaves them all undecided" {
  var museum = Collection([mill])
  gala = ranked("gala", 1, cranked(9, 9, 100))
  reading = ranked("reading", 2, Outing { ..visit(1, 1), takes: :papers })
  expect museum.allocate([gala, gala]) fails :repeated_request("gala")
  expect museum.allocate([gala, asking("mil", visit(1, 1))]) fails :unknown_machine("show", "mil")
  expect museum.allocate([gala, reading]) fails :no_papers("reading", "mill")
  expect verdicts(museum.allocate([gala])) == "gala granted"
}
