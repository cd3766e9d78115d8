#!/usr/bin/env python3
"""Runs the built program, $PROGRAM, on large inputs, and audits its grants a day at a time."""
import datetime
import itertools
import random

from support import DAILY, LIFE, START, allowance, copies, original, run, span

HISTORY_DAYS = 27 * 365  # The requests fall in the five years after these.
HORIZON = HISTORY_DAYS + 8 * 365
MOST = 2**63 - 1


def draw_outing(rng, first, days):
    return {
        "dates": span(first, days),
        "turns_per_day": rng.randrange(60),
        "lux_hours_per_day": rng.randrange(400),
        "handling_minutes_per_day": rng.randrange(60),
        "km_each_way": rng.choice([0, 0, 0, 150]),
    }


def draw_part(rng, name):
    allowances = [
        allowance(measure, rng.randrange(limit, 2 * limit), window_days)
        for measure, limit, window_days in [
            ("turns", 40, 1),
            ("turns", 3000, 365),
            ("light", 600_000, 3650),
            ("handling", 900, 30),
            ("travel", 400, 90),
        ]
    ]
    return {"name": name, "rest_days": rng.randrange(3), "allowances": allowances}


def draw_museum(rng, machine_count, days_apart, request_count):
    machines = [
        {
            "name": f"m{i}",
            "kind": "original",
            "substitutes": [f"m{(i + step) % machine_count}" for step in (1, 2)],
            "parts": [draw_part(rng, f"p{j}") for j in range(12)],
            "booked": [draw_outing(rng, day, 1) for day in range(0, HISTORY_DAYS, days_apart)],
        }
        for i in range(machine_count)
    ]
    requests = [
        {
            "id": f"r{i}",
            "rank": rng.randrange(100),
            "purpose": "exhibition",
            "machine": rng.choice(machines)["name"],
            "outing": draw_outing(
                rng, HISTORY_DAYS + rng.randrange(5 * 365), rng.choice([1, 1, 1, 5, 90, 365])
            ),
        }
        for i in range(request_count)
    ]
    for request in requests:
        if request["outing"]["lux_hours_per_day"] == 0:
            request["purpose"] = "research"  # An exhibition has to give its light.
    return machines, requests


def day_range(outing):
    days = [(datetime.date.fromisoformat(text) - START).days for text in outing["dates"].split("/")]
    return days[0], days[-1]


def running_totals(outings, measure):
    wear = [0] * HORIZON
    for outing in outings:
        first, last = day_range(outing)
        if measure == "travel":
            wear[first] += outing["km_each_way"]
            wear[last] += outing["km_each_way"]
        else:
            for day in range(first, last + 1):
                wear[day] += outing[DAILY[measure]]
    return [0, *itertools.accumulate(wear)]


def audit(machine, decisions):
    granted = [each["outing"] for each in decisions if each.get("machine") == machine["name"]]
    new = {measure: running_totals(granted, measure) for measure in [*DAILY, "travel"]}
    total = {measure: running_totals(granted + machine["booked"], measure) for measure in new}
    for part in machine["parts"]:
        for allowance in part["allowances"]:
            added, used = new[allowance["measure"]], total[allowance["measure"]]
            for end in range(HISTORY_DAYS, HORIZON):
                start = end - allowance["window_days"]
                assert added[end] == added[start] or used[end] - used[start] <= allowance["limit"]

    rest = max(part["rest_days"] for part in machine["parts"])
    spans = sorted(day_range(outing) for outing in granted + machine["booked"][-1:])
    assert all(later[0] - earlier[1] > rest for earlier, later in zip(spans, spans[1:]))


def fixed_requests(rng, title, machine_count, days_apart, request_count):
    machines, requests = draw_museum(rng, machine_count, days_apart, request_count)
    decisions = run(title, machines, requests, timeout=None)
    for machine in machines[:20]:
        audit(machine, decisions)


def movable_requests(rng):
    machines, requests = draw_museum(rng, 200, 14, 1000)
    for request in requests:
        request["may_start"] = span(day_range(request["outing"])[0] - rng.randrange(90), 90)
    title = "200 machines, 1,000 requests with 90 first days"
    decisions = run(title, machines, requests, timeout=60)
    assert any(each["verdict"] == "moved" for each in decisions)
    for machine in machines[:20]:
        audit(machine, decisions)


def newest_booking_first(rng):
    """This takes under a second, but minutes if a loan is cut back past one booking at a time."""
    booked = [draw_outing(rng, day, 1) for day in reversed(range(HISTORY_DAYS + 2 * 365))]
    mill = original("mill", [{"name": "gear"}], booked)
    outing = draw_outing(rng, HISTORY_DAYS, 2 * 365)
    loan = {"rank": 1, "purpose": "exhibition", "machine": "mill", "outing": outing}
    title = "bookings with the newest first, 3,000 loans"
    decisions = run(title, [mill], copies(loan, 3000), timeout=30)
    assert all(each["verdict"] == "refused" for each in decisions)


def bookings_to_spare():
    """One limit with no date leaves a year of bookings to spare. This takes a few seconds, but ten
    times as long if every first day is gone through again for each booking that's dropped."""
    lever = {"name": "lever", "allowances": [allowance("turns", 60, 1)]}
    mill = original("mill", [lever], [{"dates": span(day, 1)} for day in range(2, 366)])
    school = {
        "rank": 1,
        "purpose": "exhibition",
        "machine": "mill",
        "outing": {"dates": span(0, 1), "turns_per_day": 80},
        "min_turns_per_day": 75,
        "may_start": span(0, 366),
    }
    title = "364 bookings to spare, 3,000 requests"
    for decision in run(title, [mill], copies(school, 3000), timeout=30):
        assert [limit["reason"] for limit in decision["limits"]] == ["allows 60 turns on any day"]


def hardiest_gear(rest_days):
    return {"name": "gear", "rest_days": rest_days, "allowances": [allowance("turns", MOST, LIFE)]}


def loan_to_end_of_calendar(first, turns_per_day, min_days):
    outing = {"dates": f"{first}/9999-12-31", "turns_per_day": turns_per_day, "km_each_way": MOST}
    return {
        "id": "forever",
        "rank": -MOST - 1,
        "purpose": "exhibition",
        "machine": "mill",
        "min_days": min_days,
        "outing": outing,
    }


def longest_outing():
    """The longest outing, the longest window and the largest numbers that can be written."""
    mill = {"name": "mill", "kind": "original", "parts": [hardiest_gear(rest_days=MOST)]}
    request = loan_to_end_of_calendar("0000-01-01", MOST, min_days=1_000_000)
    [decision] = run("10,000 years", [mill], [request], timeout=None)
    assert decision["outing"]["turns_per_day"] == MOST // 1_000_000
    assert decision["outing"]["dates"] == "0000-01-01/2737-11-27"


def longest_outing_that_can_move():
    """It has the most first days, and each earlier one gives a day more before a booking."""
    mill = original("mill", [hardiest_gear(rest_days=0)], [{"dates": "2000-01-01"}])
    request = loan_to_end_of_calendar("0000-12-31", MOST // 1_000_000, min_days=1)
    request["may_start"] = "0000-01-01/0000-12-31"
    [decision] = run("10,000 years, with 366 first days", [mill], [request], timeout=60)
    assert decision["outing"]["dates"] == "0000-01-01/1999-12-31"
    assert [limit["reason"] for limit in decision["limits"]] == ["is out on 2000-01-01"]


def main():
    rng = random.Random(1)  # The scenarios draw from it in turn, so their order sets their inputs.
    fixed_requests(rng, "200 machines, 10,000 requests", 200, 14, 10_000)
    fixed_requests(rng, "3 machines shown daily for 27 years, 1,000 requests", 3, 1, 1000)
    movable_requests(rng)
    newest_booking_first(rng)
    bookings_to_spare()
    longest_outing()
    longest_outing_that_can_move()


if __name__ == "__main__":
    main()
