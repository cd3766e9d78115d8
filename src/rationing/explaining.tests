import json
import ../report
import ./collection { Collection }
import ./machine { Allowance, Machine, Part }
import ./samples {
  answers, asking, exhibition, handled, limited, lit, movable, on, original, research, with_manual,
}

// Which part and which window are named.

test "a refusal names the first part in the way, though a later one allows less" {
  machine = original("A", [limited("lever", :turns, 70, 1), limited("gear", :turns, 10, 1)])
  (turns, limit) = each((u16(80), "lever of A allows 70"), (u16(70), "gear of A allows 10"))
  request = Request { ..research("A", on("2027-06-10", turns)), min_turns_per_day: turns }
  expect answers([machine], [request])
    == ["study refused", "limit: {limit} turns on 2027-06-10, and other outings use 0"]
}

test "a refusal names the fullest window, so the room that it shows is there" {
  booked: List<Outing> = [on("2027-03-01", 450), on("2027-09-01", 40)]
  machine = original("A", [limited("lever", :turns, 500, 365)], booked)
  sixty = Request { ..asking("A", on("2027-06-06", 60)), min_turns_per_day: 60 }
  flexible = Request { ..sixty, may_start: on("2027-06-01/2027-06-30").dates }
  expect answers([machine], [each(sixty, flexible)]) == [
    "show refused",
    "limit: lever of A allows 500 turns in the 365 days to 2027-09-01, and other outings use 490",
  ]
  expect answers([machine], [asking("A", on("2027-06-06", 10))])[0] == "show granted"
}

test "a show is told of the fullest window, whatever the least that it could use" {
  booked: List<Outing> = [lit("2026-11-01/2026-11-15", 400), lit("2027-09-01/2027-09-10", 300)]
  machine = Machine { ..with_manual, booked }
  show = exhibition("A", lit("2027-03-01/2027-04-30", 400))
  limit = "limit: manual of A allows 12000 lux-hours in the 365 days to 2027-09-10, and other outings use 9000"
  expect answers([machine], [Request { ..show, min_days: each(21, 15) }]) == ["show refused", limit]
  expect answers([machine], [show])
    == ["show shortened", "given: A, 2027-03-01/2027-03-07 (7 days), 400 lux-hours a day", limit]
}

// Limits with no date.

const sixty_a_day = Allowance { measure: :turns, limit: 60, window_days: 1 }
const weekly_handling = Allowance { measure: :handling, limit: 300, window_days: 7 }
const june = "2027-06-01/2027-06-30"
const on_any_day = "limit: lever of Thomas 1850 allows 60 turns on any day"
const in_any_week = "limit: lever of Thomas 1850 allows 300 handling minutes in any 7 days"

fn delicate(take booked: List<Outing> = []) -> Machine {
  original(
    "Thomas 1850",
    [Part { name: "lever", allowances: [sixty_a_day, weekly_handling] }],
    booked,
  )
}

fn school(may_start: Str = june) -> Request {
  Request { ..movable(on("2027-06-10", 80), may_start), id: "school" }
}

test "an allowance that stops two or more first days by itself is said once, with no date" {
  may_start = each(june, "2027-06-10/2027-06-11")
  var museum = Collection([delicate()])
  decisions = museum.allocate([school(may_start)])
  expect decisions[0].limits.map(limit => limit.obstacle)
    == [Obstacle { part: "lever", cause: :any_window(sixty_a_day) }]
  expect report.as_text(decisions) == """
    school (demonstration, rank 1): shortened
      asked: Thomas 1850, 2027-06-10 (1 day), 80 turns a day, may start {may_start}
      given: Thomas 1850, 2027-06-10 (1 day), 60 turns a day
      limit: lever of Thomas 1850 allows 60 turns on any day

    """
  expect json.parse(report.as_json(decisions)).root().item(0).at("limits").json()
    == `[{"machine":"Thomas 1850","part":"lever","measure":"turns",`
      + `"reason":"allows 60 turns on any day"}]`
}

test "a longer window is said once too" {
  expect answers([delicate()], [movable(handled("2027-06-07/2027-06-11", 90), june)]) == [
    "show shortened",
    "given: Thomas 1850, 2027-06-07/2027-06-09 (3 days), 90 handling minutes a day",
    in_any_week,
  ]
}

test "a limit with no date stands where the first of its kind stood" {
  expect answers([delicate([on("2027-06-10")])], [school()]) == [
    "school shortened",
    "given: Thomas 1850, 2027-06-09 (1 day), 60 turns a day",
    on_any_day,
    "limit: lever of Thomas 1850 is out on 2027-06-10",
  ]
}

test "a window that other outings use keeps its date" {
  machine = delicate([handled("2027-05-31", 200)])
  expect answers([machine], [movable(handled("2027-06-01/2027-06-05", 90), june)]) == [
    "show shortened",
    "given: Thomas 1850, 2027-06-06/2027-06-08 (3 days), 90 handling minutes a day",
    "limit: lever of Thomas 1850 allows 300 handling minutes in the 7 days to 2027-06-06, and other outings use 200",
    in_any_week,
  ]
}

test "a substitute's allowance is said once, whether it's given or not" {
  machines: List<Machine> = [
    Machine { ..delicate(), substitutes: ["Thomas 1865"] },
    original("Thomas 1865", [limited("lever", :turns, 70, 1)]),
  ]
  sisters_limit = "limit: lever of Thomas 1865 allows 70 turns on any day"
  expect answers(machines, [Request { ..school(), min_turns_per_day: 65 }]) == [
    "school substituted",
    "given: Thomas 1865, 2027-06-10 (1 day), 70 turns a day",
    on_any_day,
    sisters_limit,
  ]
  expect answers(machines, [Request { ..school(), min_turns_per_day: 75 }])
    == ["school refused", on_any_day, sisters_limit]
}

test "an allowance that's named for just one window keeps its date" {
  request = movable(handled("2027-06-07/2027-06-11", 90), "2027-06-07/2027-06-08")
  expect answers([delicate()], [request]) == [
    "show shortened",
    "given: Thomas 1850, 2027-06-07/2027-06-09 (3 days), 90 handling minutes a day",
    "limit: lever of Thomas 1850 allows 300 handling minutes in the 7 days to 2027-06-11, and other outings use 0",
  ]
}

test "a request that can't move keeps its limit's date" {
  expect answers(
    [delicate()],
    [each(Request { ..school(), may_start: none }, school("2027-06-10"))],
  )
    == [
      "school shortened",
      "given: Thomas 1850, 2027-06-10 (1 day), 60 turns a day",
      "limit: lever of Thomas 1850 allows 60 turns on 2027-06-10, and other outings use 0",
    ]
}

test "a booking isn't named if a limit with no date leaves it nothing to explain" {
  expect answers([delicate([on(each("2027-06-01", "2027-06-20"))])], [school()])
    == ["school shortened", "given: Thomas 1850, 2027-06-10 (1 day), 60 turns a day", on_any_day]
}

test "travel with no date stops only the short loans, so bookings are still named for the long" {
  booked: List<Outing> = [on("2027-03-31"), on("2027-04-30")]
  machine = original("Thomas 1850", [limited("case", :travel, 300, 30)], booked)
  loan = Outing { ..on("2027-03-01/2027-04-30"), km_each_way: 200 }
  expect answers([machine], [movable(loan, "2027-03-01/2027-04-10")]) == [
    "show refused",
    "limit: case of Thomas 1850 allows 300 km in any 30 days",
    "limit: case of Thomas 1850 is out on 2027-03-31",
    "limit: case of Thomas 1850 is out on 2027-04-30",
  ]
}
