#!/usr/bin/env python3
"""Runs the built program, $PROGRAM, on seasons that each have to be decided in a few seconds."""
import collections
import datetime
import json
import os
import random
import subprocess
import time

LIFE = 3_652_425
PAST = 9862  # The days from 2000 to 2027.
DAILY = {
    "turns": "turns_per_day",
    "light": "lux_hours_per_day",
    "handling": "handling_minutes_per_day",
}
rng = random.Random(1)


def day(count):
    return str(datetime.date(2000, 1, 1) + datetime.timedelta(count))


def span(first, days):
    return f"{day(first)}/{day(first + days - 1)}"


def allowance(measure, limit, window_days):
    return {"measure": measure, "limit": limit, "window_days": window_days}


def run(title, machines, requests, timeout=10):
    source = json.dumps({"machines": machines, "requests": requests}).encode()
    began = time.monotonic()
    output = subprocess.run(
        [os.environ["PROGRAM"], "--json", "-"],
        input=source,
        stdout=subprocess.PIPE,
        check=True,
        timeout=timeout,
    ).stdout
    decisions = json.loads(output)
    print(f"{title}: {time.monotonic() - began:.1f} s, {verdicts(decisions)}")
    return decisions


def verdicts(decisions):
    return dict(collections.Counter(each["verdict"] for each in decisions))


def limits(decision):
    return [f"{each['part']} of {each['machine']} {each['reason']}" for each in decision["limits"]]


def last_year_of_turns(first, others, window_end):
    """Each machine has a year's turns left for life, which the first in rank takes."""
    booked = [{"dates": day(i), "turns_per_day": 40} for i in range(PAST)]
    lever = {"name": "lever", "allowances": [allowance("turns", 409080, LIFE)]}
    machines = [
        {"name": f"m{m}", "kind": "original", "booked": booked, "parts": [lever]} for m in range(40)
    ]
    requests = [
        {
            "id": f"m{m} r{rank}",
            "rank": rank,
            "purpose": "exhibition",
            "machine": f"m{m}",
            "outing": {"dates": others if rank else first, "turns_per_day": 40},
        }
        for m in range(40)
        for rank in range(10)
    ]
    decisions = run(f"the last turns go to {first}", machines, requests)
    assert verdicts(decisions[:40]) == {"granted": 40}
    assert verdicts(decisions[40:]) == {"refused": 360}
    for decision in decisions[40:]:
        assert limits(decision) == [
            f"lever of {decision['request'].split()[0]} allows 409080 turns in the 3,652,425 days"
            f" to {window_end}, and other outings use 409080"
        ]


last_year_of_turns("2029-01-01/2029-12-31", "2027-03-01/2028-02-28", "2029-12-31")
last_year_of_turns("2027-03-01/2028-02-28", "2029-01-01/2029-12-31", "2029-01-01")


def loans_before_promises(title):
    """Long loans find an allowance all but spent, by history and by what's promised after them."""
    field = DAILY[measure := rng.choice(list(DAILY))]
    days, leeway = rng.choice([200, 365, 1000]), rng.choice([1, 1, 30, 366])
    window_days = rng.choice([3650, 7300, LIFE])
    later, step = PAST + leeway + days + rng.randrange(100), rng.choice([1, 2, days])
    promised = [span(first, step) for first in range(later, later + days, step)]
    booked = [{"dates": day(i), field: 10} for i in range(PAST)]
    booked += [{"dates": dates, field: 40} for dates in promised]
    rng.shuffle(booked)

    # The fullest window ends with the last promise, and has room for just a few more days.
    room = rng.choice([0, 1, 20])
    end = later + len(promised) * step
    used = 10 * min(PAST, window_days - (end - PAST)) + 40 * (end - later)
    part = {"name": "lever", "allowances": [allowance(measure, used + 40 * room, window_days)]}
    request = {
        "rank": 1,
        "purpose": "research",
        "machine": "A",
        "outing": {"dates": span(PAST, days), field: 40},
        "may_start": span(PAST, leeway),
        "min_days": room + 1,
        "min_turns_per_day": 40 if measure == "turns" else 0,
    }
    machine = {"name": "A", "kind": "original", "parts": [part], "booked": booked}
    decisions = run(title, [machine], [{"id": f"r{i}", **request} for i in range(200)])
    assert verdicts(decisions) == {"refused": 200}


for count in range(12):
    loans_before_promises(f"loans before promises, {count}")


def refusals(title, limit, window_days, booked, outing, min_days, count):
    part = {"name": "lever", "allowances": [allowance("turns", limit, window_days)]}
    machine = {"name": "A", "kind": "original", "parts": [part], "booked": booked}
    request = {"rank": 1, "purpose": "research", "machine": "A", "outing": outing}
    request.update(min_days=min_days, min_turns_per_day=outing["turns_per_day"])
    decisions = run(title, [machine], [{"id": f"r{i}", **request} for i in range(count)])
    assert verdicts(decisions) == {"refused": count}


def turning(first, days, turns_per_day):
    return {"dates": span(first, days), "turns_per_day": turns_per_day}


# One loan leaves the windows just as fast as another enters them, so they all tie for the fullest.
loans = [turning(0, 400_000, 40), turning(400_001, 400_000, 40)]
refusals("a break between long loans", 40 * 365_000, 365_000, loans, turning(400_000, 1, 50), 1, 1000)

# The fullest window that this loan would overdraw has room once it's a day shorter, and so on.
lighter = [turning(36_500, 36_500, 10)]
refusals("a loan before a lighter one", 400_000, 36_500, lighter, turning(0, 36_500, 40), 20_000, 1000)


def outings(decisions):
    return [(each["verdict"], each.get("outing")) for each in decisions]


def school_visits(title, parts, booked, turns=80, timeout=10):
    """200 schools can each come on any day of 2027. The order of the parts changes no outing."""
    school = {
        "rank": 1,
        "purpose": "demonstration",
        "machine": "A",
        "outing": {"dates": "2027-06-10", **SHOW, "turns_per_day": turns},
        "may_start": "2027-01-01/2027-12-31",
    }
    requests = [{"id": f"s{i}", **school} for i in range(200)]
    machine = {"name": "A", "kind": "original", "parts": parts, "booked": booked}
    decisions = run(title, [machine], requests, timeout)
    machine["parts"] = parts[-1:] + parts[:-1]
    turned = run(f"{title}, last part first", [machine], requests, timeout)
    assert outings(turned) == outings(decisions)
    return decisions


SHOW = {"turns_per_day": 60, "lux_hours_per_day": 400, "handling_minutes_per_day": 30}
LEVER = {"name": "lever", "allowances": [allowance("turns", 60, 1)]}

decade = [allowance(measure, 600 * SHOW[field], 3650) for measure, field in DAILY.items()]
decisions = school_visits(
    "school visits",
    [{"name": f"p{i}", "allowances": decade} for i in range(11)] + [LEVER],
    [{"dates": day(7 * i), **SHOW} for i in range(1670)],
)
assert verdicts(decisions) == {"shortened": 78, "refused": 122}
assert [(each["outing"]["dates"], each["outing"]["turns_per_day"]) for each in decisions[:2]] == [
    ("2027-06-10", 60),
    ("2027-06-09", 60),
]
assert limits(decisions[0]) == ["lever of A allows 60 turns on any day"]
assert limits(decisions[1]) == [*limits(decisions[0]), "p0 of A is out on 2027-06-10"]


def nearly_spent_parts(title):
    """Many parts have long windows, no two alike, with room for just some of the schools."""
    gap = rng.choice([3, 7, 14])
    booked = [{"dates": day(i), **SHOW} for i in range(0, PAST + rng.randrange(1, 6) * 365, gap)]
    years, room = rng.choice([2, 10, 20]), rng.randrange(20, 150)

    # A heavy loan may keep those windows full until it rolls out of them, some time in 2027.
    heavy = {field: rng.choice([0, room]) * amount for field, amount in SHOW.items()}
    booked.append({"dates": day(PAST - years * 365 + rng.randrange(200)), **heavy})
    parts = []
    for i in range(rng.randrange(10, 30)):
        days = years * 365 + i
        shows = days // gap + 1 + room
        allowances = [allowance(name, shows * SHOW[field], days) for name, field in DAILY.items()]
        rest_days = rng.choice([0, gap // 7])
        parts.append({"name": f"p{i}", "rest_days": rest_days, "allowances": allowances})

    # The largest of these takes about 4 seconds, so it needs more leeway on a busy machine.
    decisions = school_visits(title, parts + [LEVER], booked, rng.choice([80, 8000]), timeout=30)
    assert verdicts(decisions)["shortened"] >= 20


for count in range(6):
    nearly_spent_parts(f"nearly spent parts, {count}")
