import ./machine { Machine, Part }
import ./samples { answers, asking, limited, movable, on, original, plain, research, thomas }

const replica = Machine { name: "Thomas replica", kind: :replica, parts: [Part { name: "body" }] }
const sister = original("Thomas 1865", [Part { name: "drum" }])

fn rests_around(date: Str) -> Text {
  "limit: lever of Thomas 1850 is out on {date}, and rests 14 days between outings"
}

fn year_to_june_9(used: Int) -> Text {
  "limit: lever of Thomas 1850 allows 500 turns in the 365 days to 2027-06-09, and other outings use {used}"
}

test "an outing moves to the nearest first day, and of two to the earlier" {
  (asked, given) = each(("2027-06-15", "2027-05-31"), ("2027-06-16", "2027-06-30"))
  expect answers([thomas([on("2027-06-15")])], [movable(on(asked), "2027-05-01/2027-07-31")])
    == ["show moved", "given: Thomas 1850, {given} (1 day)", rests_around("2027-06-15")]
}

test "more days count for more than a nearer first day" {
  machine = thomas([on("2027-03-01"), on("2027-04-20")])
  month = on("2027-03-10/2027-04-08")
  expect answers([machine], [movable(month, "2027-03-10/2027-05-04")]) == [
    "show shortened",
    "given: Thomas 1850, 2027-03-16/2027-04-05 (21 days)",
    rests_around("2027-03-01"),
    rests_around("2027-04-20"),
  ]
  expect answers([machine], [movable(month, "2027-03-10/2027-05-05")]) == [
    "show moved",
    "given: Thomas 1850, 2027-05-05/2027-06-03 (30 days)",
    rests_around("2027-04-20"),
  ]
}

test "an outing waits for its turns, and stays put if waiting gains nothing" {
  machine = Machine { ..thomas([on("2026-06-10", 450)]), substitutes: [replica.name] }
  expect answers([machine, replica], [movable(on("2027-06-01", 80), "2027-06-01/2027-06-30")])
    == ["show moved", "given: Thomas 1850, 2027-06-10 (1 day), 80 turns a day", year_to_june_9(450)]
  expect answers([machine, replica], [movable(on("2027-06-01", 80), "2027-06-01/2027-06-09")]) == [
    "show shortened",
    "given: Thomas 1850, 2027-06-01 (1 day), 50 turns a day",
    year_to_june_9(450),
  ]
}

test "a substitute that has to move comes before a later one that needn't, and says why it moved" {
  machines: List<Machine> = [
    Machine { ..thomas([on("2026-06-10", 500)]), substitutes: [replica.name, sister.name] },
    Machine { ..replica, booked: [on("2027-06-01/2027-06-03")] },
    sister,
  ]
  request = movable(on("2027-06-01", 80), "2027-06-01/2027-06-09")
  expect answers(machines, [request]) == [
    "show substituted",
    "given: Thomas replica, 2027-06-04 (1 day), 80 turns a day",
    year_to_june_9(500),
    "limit: body of Thomas replica is out on 2027-06-01/2027-06-03",
  ]
  expect answers(machines, [Request { ..request, requires: :original }]) == [
    "show substituted",
    "given: Thomas 1865, 2027-06-01 (1 day), 80 turns a day",
    year_to_june_9(500),
  ]
  expect answers(machines, [Request { ..request, requires: :this_machine }])
    == ["show refused", year_to_june_9(500)]
}

test "a request moves for one that's ranked above it, and not for one below" {
  flexible = movable(on("2027-06-15"), "2027-05-01/2027-07-31")
  gala = Request { ..asking("Thomas 1850", on("2027-06-15")), id: "gala", rank: 2 }
  as_asked = "given: Thomas 1850, 2027-06-15 (1 day)"
  expect answers([thomas([])], [flexible, gala])
    == ["show granted", as_asked, "gala refused", rests_around("2027-06-15")]
  expect answers([thomas([])], [flexible, Request { ..gala, rank: 0 }]) == [
    "gala granted",
    as_asked,
    "show moved",
    "given: Thomas 1850, 2027-05-31 (1 day)",
    rests_around("2027-06-15"),
  ]
}

test "travel stops the short loans from every first day, and a booking the long ones" {
  machine = original("Thomas 1850", [limited("case", :travel, 300, 30)], [on("2027-03-25")])
  loan = Outing { ..on("2027-03-01/2027-04-30"), km_each_way: 200 }
  expect answers([machine], [movable(loan, "2027-03-01/2027-03-10")]) == [
    "show refused",
    "limit: case of Thomas 1850 allows 300 km in the 30 days to 2027-03-24, and other outings use 0",
    "limit: case of Thomas 1850 is out on 2027-03-25",
  ]
}

test "there's no today, so only may_start keeps an outing from moving back" {
  (may_start, given) =
    each(("2027-01-01/2027-01-31", "2027-01-07"), ("2027-01-08/2027-01-31", "2027-01-21"))
  request = Request { ..research("A", on("2027-01-10")), may_start: on(may_start).dates }
  expect answers([plain("A", [on("2027-01-08/2027-01-20")])], [request]) == [
    "study moved",
    "given: A, {given} (1 day)",
    "limit: case of A is out on 2027-01-08/2027-01-20",
  ]
}

test "an outing can move to either end of the calendar" {
  expect answers(
    [thomas([on("9999-12-07")])],
    [movable(on("9999-12-01/9999-12-10"), "9999-12-01/9999-12-22")],
  )[1] == "given: Thomas 1850, 9999-12-22/9999-12-31 (10 days)"
  expect answers(
    [thomas([on("0000-01-16")])],
    [movable(on("0000-01-09", 1), "0000-01-01/0000-01-20")],
  )[1] == "given: Thomas 1850, 0000-01-01 (1 day), 1 turn a day"
}
