#!/usr/bin/env python3
"""Runs the built program, $PROGRAM, on seasons that each have to be decided in a few seconds."""
import random

from support import DAILY, LIFE, allowance, copies, day, original, run, span, verdicts

TIMEOUT = 10
START_OF_2027 = 9862
SHOW = {"turns_per_day": 60, "lux_hours_per_day": 400, "handling_minutes_per_day": 30}
LEVER = {"name": "lever", "allowances": [allowance("turns", 60, 1)]}


def turning(first, days, turns_per_day):
    return {"dates": span(first, days), "turns_per_day": turns_per_day}


def outings(decisions):
    return [(each["verdict"], each.get("outing")) for each in decisions]


def limits(decision):
    return [f"{each['part']} of {each['machine']} {each['reason']}" for each in decision["limits"]]


def last_year_of_turns(first, others, window_end):
    """Each machine has a year's turns left for life, which the first in rank takes."""
    booked = [{"dates": day(i), "turns_per_day": 40} for i in range(START_OF_2027)]
    lever = {"name": "lever", "allowances": [allowance("turns", 409080, LIFE)]}
    machines = [
        {"name": f"m{m}", "kind": "original", "booked": booked, "parts": [lever]} for m in range(40)
    ]
    requests = [
        {
            "id": f"m{m} r{rank}",
            "rank": rank,
            "purpose": "exhibition",
            "machine": f"m{m}",
            "outing": {"dates": others if rank else first, "turns_per_day": 40},
        }
        for m in range(40)
        for rank in range(10)
    ]
    decisions = run(f"the last turns go to {first}", machines, requests, TIMEOUT)
    assert verdicts(decisions[:40]) == {"granted": 40}
    assert verdicts(decisions[40:]) == {"refused": 360}
    for decision in decisions[40:]:
        assert limits(decision) == [
            f"lever of {decision['request'].split()[0]} allows 409080 turns in the 3,652,425 days"
            f" to {window_end}, and other outings use 409080"
        ]


def loans_before_promises(rng, title):
    """Long loans find an allowance all but spent, by history and by what's promised after them."""
    field = DAILY[measure := rng.choice(list(DAILY))]
    days, leeway = rng.choice([200, 365, 1000]), rng.choice([1, 1, 30, 366])
    window_days = rng.choice([3650, 7300, LIFE])
    later, step = START_OF_2027 + leeway + days + rng.randrange(100), rng.choice([1, 2, days])
    promised = [span(first, step) for first in range(later, later + days, step)]
    booked = [{"dates": day(i), field: 10} for i in range(START_OF_2027)]
    booked += [{"dates": dates, field: 40} for dates in promised]
    rng.shuffle(booked)

    # The fullest window ends with the last promise, and has room for just a few more days.
    room = rng.choice([0, 1, 20])
    end = later + len(promised) * step
    used = 10 * min(START_OF_2027, window_days - (end - START_OF_2027)) + 40 * (end - later)
    part = {"name": "lever", "allowances": [allowance(measure, used + 40 * room, window_days)]}
    request = {
        "rank": 1,
        "purpose": "research",
        "machine": "A",
        "outing": {"dates": span(START_OF_2027, days), field: 40},
        "may_start": span(START_OF_2027, leeway),
        "min_days": room + 1,
        "min_turns_per_day": 40 if measure == "turns" else 0,
    }
    machine = original("A", [part], booked)
    decisions = run(title, [machine], copies(request, 200), TIMEOUT)
    assert verdicts(decisions) == {"refused": 200}


def refusals(title, limit, window_days, booked, outing, min_days, count):
    part = {"name": "lever", "allowances": [allowance("turns", limit, window_days)]}
    machine = original("A", [part], booked)
    request = {"rank": 1, "purpose": "research", "machine": "A", "outing": outing}
    request.update(min_days=min_days, min_turns_per_day=outing["turns_per_day"])
    decisions = run(title, [machine], copies(request, count), TIMEOUT)
    assert verdicts(decisions) == {"refused": count}


def break_between_long_loans():
    """One loan leaves the windows as fast as another enters, so they all tie for the fullest."""
    loans = [turning(0, 400_000, 40), turning(400_001, 400_000, 40)]
    outing = turning(400_000, 1, 50)
    refusals("a break between long loans", 40 * 365_000, 365_000, loans, outing, 1, 1000)


def loan_before_a_lighter_one():
    """The fullest window that the loan overdraws has room once it's a day shorter, and so on."""
    lighter = [turning(36_500, 36_500, 10)]
    outing = turning(0, 36_500, 40)
    refusals("a loan before a lighter one", 400_000, 36_500, lighter, outing, 20_000, 1000)


def school_visits(title, parts, booked, turns=80, timeout=TIMEOUT):
    """200 schools can each come on any day of 2027. The order of the parts changes no outing."""
    school = {
        "rank": 1,
        "purpose": "demonstration",
        "machine": "A",
        "outing": {"dates": "2027-06-10", **SHOW, "turns_per_day": turns},
        "may_start": "2027-01-01/2027-12-31",
    }
    requests = copies(school, 200, prefix="s")
    machine = original("A", parts, booked)
    decisions = run(title, [machine], requests, timeout)
    machine["parts"] = parts[-1:] + parts[:-1]
    turned = run(f"{title}, last part first", [machine], requests, timeout)
    assert outings(turned) == outings(decisions)
    return decisions


def schools_among_weekly_shows():
    """Weekly shows use most of 11 parts' allowances for a decade, and a lever cuts the turns."""
    decade = [allowance(measure, 600 * SHOW[field], 3650) for measure, field in DAILY.items()]
    decisions = school_visits(
        "school visits",
        [{"name": f"p{i}", "allowances": decade} for i in range(11)] + [LEVER],
        [{"dates": day(7 * i), **SHOW} for i in range(1670)],
    )
    assert verdicts(decisions) == {"shortened": 78, "refused": 122}
    given = [(each["outing"]["dates"], each["outing"]["turns_per_day"]) for each in decisions[:2]]
    assert given == [("2027-06-10", 60), ("2027-06-09", 60)]
    assert limits(decisions[0]) == ["lever of A allows 60 turns on any day"]
    assert limits(decisions[1]) == [*limits(decisions[0]), "p0 of A is out on 2027-06-10"]


def nearly_spent_parts(rng, title):
    """Many parts have long windows, no two alike, with room for just some of the schools."""
    gap = rng.choice([3, 7, 14])
    booked_until = START_OF_2027 + rng.randrange(1, 6) * 365
    booked = [{"dates": day(i), **SHOW} for i in range(0, booked_until, gap)]
    years, room = rng.choice([2, 10, 20]), rng.randrange(20, 150)

    # A heavy loan may keep those windows full until it rolls out of them, some time in 2027.
    heavy = {field: rng.choice([0, room]) * amount for field, amount in SHOW.items()}
    booked.append({"dates": day(START_OF_2027 - years * 365 + rng.randrange(200)), **heavy})
    parts = []
    for i in range(rng.randrange(10, 30)):
        days = years * 365 + i
        shows = days // gap + 1 + room
        allowances = [allowance(name, shows * SHOW[field], days) for name, field in DAILY.items()]
        rest_days = rng.choice([0, gap // 7])
        parts.append({"name": f"p{i}", "rest_days": rest_days, "allowances": allowances})

    # The largest of these takes about 4 seconds, so it needs more leeway on a busy machine.
    decisions = school_visits(title, parts + [LEVER], booked, rng.choice([80, 8000]), timeout=30)
    assert verdicts(decisions)["shortened"] >= 20


def main():
    rng = random.Random(1)  # The scenarios draw from it in turn, so their order sets their inputs.
    last_year_of_turns("2029-01-01/2029-12-31", "2027-03-01/2028-02-28", "2029-12-31")
    last_year_of_turns("2027-03-01/2028-02-28", "2029-01-01/2029-12-31", "2029-01-01")
    for count in range(12):
        loans_before_promises(rng, f"loans before promises, {count}")
    break_between_long_loans()
    loan_before_a_lighter_one()
    schools_among_weekly_shows()
    for count in range(6):
        nearly_spent_parts(rng, f"nearly spent parts, {count}")


if __name__ == "__main__":
    main()
