import ./machine { Part }
import ./outing { Outing }
import ./request { Requirement }
import ./samples {
  answers, asking, cranked, exhibition, limited, lit, manual, on, original, plain, research, visit,
  with_manual,
}

const mill = original("mill", [limited("gear", :turns, 100, 365)])

fn ranked(id: Str, rank: Int, outing: Outing) -> Request {
  Request { ..asking("mill", outing), id, rank }
}

fn verdicts(decisions: [Decision]) -> Text {
  decisions.map(each => "{each.request.id} {each.verdict().name}").join(", ")
}

// Ranks, and later calls.

test "requests are served by rank, whatever their dates, and ties in the order given" {
  var museum = Collection([mill])
  decisions = museum.allocate([
    ranked("school", 2, cranked(5, 5, 60)),
    ranked("film", 2, cranked(1, 1, 60)),
    ranked("gala", 1, cranked(9, 9, 60)),
  ])
  expect verdicts(decisions) == "gala granted, school shortened, film refused"
  expect decisions[1].grant == Grant { machine: "mill", outing: cranked(5, 5, 40) }
  expect decisions.map(each => each.limits.map(limit => limit.obstacle.part))
    == [[], ["gear"], ["gear"]]
}

test "a grant counts in later calls" {
  var museum = Collection([mill])
  _ = museum.allocate([ranked("gala", 9, cranked(9, 9, 100))])
  expect verdicts(museum.allocate([ranked("film", 1, cranked(1, 1, 1))])) == "film refused"
}

test "a request that's sent again in a later call counts as a new one" {
  var museum = Collection([plain("A")])
  june = on("2027-06-01/2027-06-30").dates
  request = Request { ..research("A", on("2027-06-10")), may_start: june }
  expect verdicts(museum.allocate([request])) == "study granted"
  again = museum.allocate([request])
  expect verdicts(again) == "study moved"
  expect again[0].grant == Grant { machine: "A", outing: on("2027-06-09") }
}

// Substitutes.

// A mill with a replica and a sister, and the turns that each has left.
fn family(mill_turns: u16, copy_turns: u16, sister_turns: u16) -> Collection {
  Collection([
    Machine {
      ..original("mill", [limited("gear", :turns, mill_turns, 365)]),
      substitutes: ["copy", "sister"],
    },
    Machine { ..original("copy", [limited("cog", :turns, copy_turns, 365)]), kind: :replica },
    original("sister", [limited("drum", :turns, sister_turns, 365)]),
  ])
}

// Asks for 50 turns of the mill, and says what's given and which parts set the limits.
fn answer(take museum: Collection, requires: Requirement) -> Text {
  decision = museum.allocate([Request { ..asking("mill", cranked(1, 1, 50)), requires }])[0]
  given = decision.grant.map(grant => "{grant.machine} {grant.outing.turns_per_day}") else "nothing"
  "{decision.verdict().name}: {given} {decision.limits.map(each => each.obstacle.part).join("+")}"
}

test "a substitute is proposed only when the machine has run out" {
  expect answer(family(1, 99, 99), :any_machine) == "shortened: mill 1 gear"
  expect answer(family(0, 99, 99), :any_machine) == "substituted: copy 50 gear"
}

test "a substitute that can do it all comes before one that would be shortened" {
  expect answer(family(0, 10, 99), :any_machine) == "substituted: sister 50 gear"
  expect answer(family(0, 10, 20), :any_machine) == "substituted: copy 10 gear+cog"
  expect answer(family(0, 0, 0), :any_machine) == "refused: nothing gear+cog+drum"
}

test "a request that requires an original gets a sister or nothing" {
  expect answer(family(0, 99, 20), :original) == "substituted: sister 20 gear+drum"
  expect answer(family(0, 99, 0), :original) == "refused: nothing gear+drum"
  expect answer(family(0, 99, 99), :this_machine) == "refused: nothing gear"
}

test "a request for a replica passes over an original, and leaves it its turns" {
  lender = original("A", [limited("lever", :turns, 500, 365)])
  free = Machine { name: "Q", kind: :replica, parts: [Part { name: "body" }] }
  out = Machine { ..free, name: "R", substitutes: ["A"], booked: [on("2027-06-10")] }
  requests: List<Request> = [
    Request { ..asking("R", on("2027-06-10", 500)), id: "school" },
    Request { ..asking("A", on("2027-09-01", 20)), id: "scholar", rank: 2, requires: :original },
  ]
  is_out = "limit: body of R is out on 2027-06-10"
  for_scholar: List<Text> = ["scholar granted", "given: A, 2027-09-01 (1 day), 20 turns a day"]
  expect answers([lender, out], requests) == ["school refused", is_out] + for_scholar
  expect answers([lender, Machine { ..out, substitutes: ["A", "Q"] }, free], requests)
    == ["school substituted", "given: Q, 2027-06-10 (1 day), 500 turns a day", is_out] + for_scholar
}

test "a machine's own substitutes are tried, but not theirs" {
  day = on("2027-06-10")
  wanted = Machine { ..plain("A", [day]), substitutes: ["B"] }
  others: List<Machine> = [Machine { ..plain("B", [day]), substitutes: ["C"] }, plain("C")]
  is_out = "limit: case of A is out on 2027-06-10"
  expect answers([wanted] + others, [research("A", day)])
    == ["study refused", is_out, "limit: case of B is out on 2027-06-10"]
  expect answers([Machine { ..wanted, substitutes: ["B", "C"] }] + others, [research("A", day)])
    == ["study substituted", "given: C, 2027-06-10 (1 day)", is_out]
}

test "a substitute brings its own papers, or none" {
  day = on("2027-06-10")
  case = Part { name: "case" }
  wanted = original("A", [case, Part { name: "manual", is_paper: true }], [day])
  machines: List<Machine> = [
    Machine { ..wanted, substitutes: ["B", "C"] },
    plain("B"),
    original("C", [case, Part { name: "invoice", is_paper: true }]),
  ]
  expect answers(machines, [research("A", day)]) == [
    "study substituted",
    "given: B, 2027-06-10 (1 day)",
    "limit: case of A is out on 2027-06-10",
  ]
  expect answers(machines, [research("A", Outing { ..day, takes: :papers })]) == [
    "study substituted",
    "given: the papers of C, 2027-06-10 (1 day)",
    "limit: manual of A is out on 2027-06-10",
  ]
}

test "a proposal holds the substitute's allowance" {
  var museum = family(0, 50, 0)
  decisions =
    museum.allocate([ranked("gala", 1, cranked(1, 1, 50)), ranked("film", 2, cranked(9, 9, 50))])
  expect verdicts(decisions) == "gala substituted, film refused"
}

test "a proposal outranks a lower request that asks for the substitute by name" {
  var museum = family(0, 50, 0)
  school = Request { ..ranked("school", 2, cranked(1, 1, 50)), machine: "copy" }
  decisions = museum.allocate([school, ranked("gala", 1, cranked(9, 9, 50))])
  expect verdicts(decisions) == "gala substituted, school refused"
}

// Mistakes in the machines.

fn mistake_in(machines: [Machine]) -> Mistake? {
  _ = Collection(machines) catch mistake { return mistake }
  none
}

test "mistakes in the machines are refused" {
  gear = Part { name: "gear" }
  expect Collection([mill, mill]) fails :repeated_machine("mill")
  expect Collection([original("mill", [gear, gear])]) fails :repeated_part("mill", "gear")
  expect Collection([original("mill", [])]) fails :no_parts("mill")
  expect Collection([original("mill", [Part { ..gear, is_paper: true }])]) fails :no_parts("mill")
}

test "the first booking of papers is named, unless the machine has some" (
  booked: List<Outing>,
  is_paper: Bool,
) {
  machine = original("mill", [Part { name: "gear" }, Part { name: "manual", is_paper }], booked)
  readings = booked.filter(outing => outing.takes == :papers)
  if is_paper or readings.is_empty() {
    expect mistake_in([machine]) is none
  } else {
    expect mistake_in([machine]) == Mistake.uncharged_booking("mill", readings[0].dates)
  }
}

test "a substitute has to be another machine" {
  other = each("mill", "ghost")
  expect Collection([Machine { ..mill, substitutes: [other] }]) fails :unknown_substitute("mill", _)
}

type Relative = sister | cousin | aunt

// A mill that lists some of its relatives. None of them has a turn to give.
fn worn_out_family(listed: [Relative]) -> List<Machine> {
  gear = limited("gear", :turns, 0, 1)
  relatives = Relative.all.map(each => original(each.name, [gear]))
  [Machine { ..original("mill", [gear]), substitutes: listed.map(each => each.name) }] + relatives
}

test "if the substitutes are accepted, a refusal accounts for each just once" (
  listed: List<Relative>,
) {
  machines = worn_out_family(listed)
  if mistake_in(machines) is not none { return }
  var museum = Collection(machines)
  limits = museum.allocate([asking("mill", cranked(1, 1, 1))])[0].limits
  for relative in Relative.all {
    expect limits.count(limit => limit.machine == relative.name)
      == if listed.has(relative) { 1 } else { 0 }
  }
}

test "the repeat that's named is the one whose second mention comes first" (
  listed: List<Relative>,
) {
  mistake = mistake_in(worn_out_family(listed))
  for at, relative in listed {
    if listed[..at].has(relative) {
      expect mistake == Mistake.repeated_substitute("mill", relative.name)
      return
    }
  }

  expect mistake is none
}

// Mistakes in the requests.

test "a mistake in one request leaves them all undecided" {
  var museum = Collection([mill])
  gala = ranked("gala", 1, cranked(9, 9, 100))
  reading = ranked("reading", 2, Outing { ..visit(1, 1), takes: :papers })
  expect museum.allocate([gala, gala]) fails :repeated_request("gala")
  expect museum.allocate([gala, asking("mil", visit(1, 1))]) fails :unknown_machine("show", "mil")
  expect museum.allocate([gala, reading]) fails :no_papers("reading", "mill")
  expect verdicts(museum.allocate([gala])) == "gala granted"
}

test "a request for an original that names a replica is a mistake" {
  var museum = family(9, 9, 9)
  expect museum.allocate([
    Request { ..asking("copy", visit(1, 1)), requires: :original },
  ]) fails :not_original("show", "copy")
}

const no_manual = Machine { ..plain("B"), substitutes: ["A"] }
const unlit = on("2027-03-01/2027-08-31")

// The verdict, or else the mistake.
fn outcome(request: Request) -> Text {
  answers([with_manual, no_manual], [request])[0] catch mistake { "{mistake}" }
}

test "an exhibition with no light is a mistake if it might take a part that light harms" {
  expect outcome(exhibition(each("A", "B"), unlit))
    == "request show is an exhibition with no light, but manual of A has an allowance of light"
}

test "an exhibition that gives its light is charged for it" {
  expect answers([with_manual], [exhibition("A", lit("2027-03-01/2027-08-31", 400))])[..2]
    == ["show shortened", "given: A, 2027-03-01/2027-03-30 (30 days), 400 lux-hours a day"]
}

test "no light is needed if that part can't be taken, or for another purpose" {
  expect outcome(
    each(
      exhibition("A", Outing { ..unlit, takes: :machine }),
      Request { ..exhibition("B", unlit), requires: :this_machine },
      Request { ..exhibition("A", unlit), purpose: :research },
      Request { ..exhibition("A", unlit), purpose: :demonstration },
    )
  ) == "show granted"
}

test "the part that's named is the first that light harms, on its own machine before any other" {
  dial = limited("dial", :light, 0, 1)
  var museum = Collection([
    Machine {
      ..original("mill", [Part { name: "case" }, manual]),
      substitutes: ["B", "copy", "C"],
    },
    original("C", [limited("gear", :turns, 0, 1), dial, Part { ..dial, name: "plate" }]),
    Machine { ..original("copy", [dial]), kind: :replica },
    plain("B"),
  ])
  bare = exhibition("mill", Outing { ..unlit, takes: :machine })
  expect museum.allocate([exhibition("mill", unlit)]) fails :no_light("show", "mill", "manual")
  expect museum.allocate([bare]) fails :no_light("show", "copy", "dial")
  expect museum.allocate([Request { ..bare, requires: :original }]) fails :no_light(
    "show",
    "C",
    "dial",
  )
  expect verdicts(museum.allocate([Request { ..bare, requires: :this_machine }])) == "show granted"
}

test "an exhibition of a replica needs no light for an original that it lists" {
  expect answers(
    [with_manual, Machine { ..no_manual, kind: :replica }],
    [exhibition("B", unlit)],
  )[0] == "show granted"
}
