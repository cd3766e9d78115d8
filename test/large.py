#!/usr/bin/env python3
"""Runs the built program, $PROGRAM, on large inputs, and audits its grants a day at a time."""
import collections
import datetime
import itertools
import json
import os
import random
import subprocess
import time

START = datetime.date(2000, 1, 1)
PAST = 27 * 365  # Days of history. The requests fall in the five years after it.
HORIZON = PAST + 8 * 365
DAILY = {
    "turns": "turns_per_day",
    "light": "lux_hours_per_day",
    "handling": "handling_minutes_per_day",
}
rng = random.Random(1)


def run(title, machines, requests, timeout=None):
    source = json.dumps({"machines": machines, "requests": requests}).encode()
    began = time.monotonic()
    output = subprocess.run(
        [os.environ["PROGRAM"], "--json", "-"],
        input=source,
        stdout=subprocess.PIPE,
        check=True,
        timeout=timeout,
    ).stdout
    decisions = json.loads(output)
    verdicts = collections.Counter(each["verdict"] for each in decisions)
    print(f"{title}: {time.monotonic() - began:.1f} s, {dict(verdicts)}")
    assert len(decisions) == len(requests)
    return decisions


def span(first, days):
    return "/".join(str(START + datetime.timedelta(day)) for day in (first, first + days - 1))


def draw_outing(first, days):
    return {
        "dates": span(first, days),
        "turns_per_day": rng.randrange(60),
        "lux_hours_per_day": rng.randrange(400),
        "handling_minutes_per_day": rng.randrange(60),
        "km_each_way": rng.choice([0, 0, 0, 150]),
    }


def draw_part(name):
    allowances = [
        {"measure": measure, "limit": rng.randrange(limit, 2 * limit), "window_days": window_days}
        for measure, limit, window_days in [
            ("turns", 40, 1),
            ("turns", 3000, 365),
            ("light", 600_000, 3650),
            ("handling", 900, 30),
            ("travel", 400, 90),
        ]
    ]
    return {"name": name, "rest_days": rng.randrange(3), "allowances": allowances}


def draw_museum(machine_count, days_between_outings, request_count):
    machines = [
        {
            "name": f"m{i}",
            "kind": "original",
            "substitutes": [f"m{(i + step) % machine_count}" for step in (1, 2)],
            "parts": [draw_part(f"p{j}") for j in range(12)],
            "booked": [draw_outing(day, 1) for day in range(0, PAST, days_between_outings)],
        }
        for i in range(machine_count)
    ]
    requests = [
        {
            "id": f"r{i}",
            "rank": rng.randrange(100),
            "purpose": "exhibition",
            "machine": rng.choice(machines)["name"],
            "outing": draw_outing(PAST + rng.randrange(5 * 365), rng.choice([1, 1, 1, 5, 90, 365])),
        }
        for i in range(request_count)
    ]
    for request in requests:
        if request["outing"]["lux_hours_per_day"] == 0:
            request["purpose"] = "research"  # An exhibition has to give its light.
    return machines, requests


def day_range(outing):
    days = [(datetime.date.fromisoformat(text) - START).days for text in outing["dates"].split("/")]
    return days[0], days[-1]


def running_totals(outings, measure):
    wear = [0] * HORIZON
    for outing in outings:
        first, last = day_range(outing)
        if measure == "travel":
            wear[first] += outing["km_each_way"]
            wear[last] += outing["km_each_way"]
        else:
            for day in range(first, last + 1):
                wear[day] += outing[DAILY[measure]]
    return [0, *itertools.accumulate(wear)]


def audit(machine, decisions):
    granted = [each["outing"] for each in decisions if each.get("machine") == machine["name"]]
    new = {measure: running_totals(granted, measure) for measure in [*DAILY, "travel"]}
    total = {measure: running_totals(granted + machine["booked"], measure) for measure in new}
    for part in machine["parts"]:
        for allowance in part["allowances"]:
            added, used = new[allowance["measure"]], total[allowance["measure"]]
            for end in range(PAST, HORIZON):
                start = end - allowance["window_days"]
                assert added[end] == added[start] or used[end] - used[start] <= allowance["limit"]

    rest = max(part["rest_days"] for part in machine["parts"])
    spans = sorted(day_range(outing) for outing in granted + machine["booked"][-1:])
    assert all(later[0] - earlier[1] > rest for earlier, later in zip(spans, spans[1:]))


for title, sizes in [
    ("200 machines, 10,000 requests", (200, 14, 10_000)),
    ("3 machines shown daily for 27 years, 1,000 requests", (3, 1, 1000)),
]:
    machines, requests = draw_museum(*sizes)
    decisions = run(title, machines, requests)
    for machine in machines[:20]:
        audit(machine, decisions)

machines, requests = draw_museum(200, 14, 1000)
for request in requests:
    request["may_start"] = span(day_range(request["outing"])[0] - rng.randrange(90), 90)
decisions = run("200 machines, 1,000 requests with 90 first days", machines, requests, timeout=60)
assert any(each["verdict"] == "moved" for each in decisions)
for machine in machines[:20]:
    audit(machine, decisions)

# A diary that's kept with the newest entry first. This takes under a second, but minutes if a loan is
# cut back past one booking at a time.
booked = [draw_outing(day, 1) for day in reversed(range(PAST + 2 * 365))]
diary = {"name": "mill", "kind": "original", "parts": [{"name": "gear"}], "booked": booked}
loan = {"rank": 1, "purpose": "exhibition", "machine": "mill", "outing": draw_outing(PAST, 2 * 365)}
loans = [{"id": f"r{i}", **loan} for i in range(3000)]
decisions = run("bookings with the newest first, 3,000 loans", [diary], loans, timeout=30)
assert all(each["verdict"] == "refused" for each in decisions)

# One limit with no date leaves a year of bookings to spare. This takes a few seconds, but ten times as
# long if every first day is gone through again for each booking that's dropped.
lever = {"name": "lever", "allowances": [{"measure": "turns", "limit": 60, "window_days": 1}]}
busy = {**diary, "parts": [lever], "booked": [{"dates": span(day, 1)} for day in range(2, 366)]}
school = {
    **loan,
    "outing": {"dates": span(0, 1), "turns_per_day": 80},
    "min_turns_per_day": 75,
    "may_start": span(0, 366),
}
schools = [{"id": f"r{i}", **school} for i in range(3000)]
decisions = run("364 bookings to spare, 3,000 requests", [busy], schools, timeout=30)
for decision in decisions:
    assert [limit["reason"] for limit in decision["limits"]] == ["allows 60 turns on any day"]

# The longest outing, the longest window and the largest numbers that can be written.
MOST = 2**63 - 1
gear = {
    "name": "gear",
    "rest_days": MOST,
    "allowances": [{"measure": "turns", "limit": MOST, "window_days": 3_652_425}],
}
request = {
    "id": "forever",
    "rank": -MOST - 1,
    "purpose": "exhibition",
    "machine": "mill",
    "min_days": 1_000_000,
    "outing": {"dates": "0000-01-01/9999-12-31", "turns_per_day": MOST, "km_each_way": MOST},
}
[decision] = run("10,000 years", [{"name": "mill", "kind": "original", "parts": [gear]}], [request])
assert decision["outing"]["turns_per_day"] == MOST // 1_000_000
assert decision["outing"]["dates"] == "0000-01-01/2737-11-27"

# The same with the most first days, where each earlier one gives a day more before a booking.
mill = {
    "name": "mill",
    "kind": "original",
    "parts": [{**gear, "rest_days": 0}],
    "booked": [{"dates": "2000-01-01"}],
}
request["min_days"] = 1
request["outing"].update(dates="0000-12-31/9999-12-31", turns_per_day=MOST // 1_000_000)
request["may_start"] = "0000-01-01/0000-12-31"
[decision] = run("10,000 years, with 366 first days", [mill], [request], timeout=60)
assert decision["outing"]["dates"] == "0000-01-01/1999-12-31"
assert [limit["reason"] for limit in decision["limits"]] == ["is out on 2000-01-01"]
