"""What large.py and seasons.py share: running the built program, and writing its input."""
import collections
import datetime
import json
import os
import subprocess
import time

START = datetime.date(2000, 1, 1)  # Days are counted from this one.
LIFE = 3_652_425  # The longest window.
DAILY = {
    "turns": "turns_per_day",
    "light": "lux_hours_per_day",
    "handling": "handling_minutes_per_day",
}


def day(count):
    return str(START + datetime.timedelta(count))


def span(first, days):
    return f"{day(first)}/{day(first + days - 1)}"


def allowance(measure, limit, window_days):
    return {"measure": measure, "limit": limit, "window_days": window_days}


def original(name, parts, booked):
    return {"name": name, "kind": "original", "parts": parts, "booked": booked}


def copies(request, count, prefix="r"):
    return [{"id": f"{prefix}{i}", **request} for i in range(count)]


def verdicts(decisions):
    return dict(collections.Counter(each["verdict"] for each in decisions))


def run(title, machines, requests, timeout):
    """Returns $PROGRAM's decisions. It has `timeout` seconds, or no limit if that's None."""
    source = json.dumps({"machines": machines, "requests": requests}).encode()
    began = time.monotonic()
    output = subprocess.run(
        [os.environ["PROGRAM"], "--json", "-"],
        input=source,
        stdout=subprocess.PIPE,
        check=True,
        timeout=timeout,
    ).stdout
    decisions = json.loads(output)
    print(f"{title}: {time.monotonic() - began:.1f} s, {verdicts(decisions)}")
    assert len(decisions) == len(requests)
    return decisions
