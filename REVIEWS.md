# Reviews

## 2027-01-08, of 0d28e47
I found one bug, of speed, and no wrong decision, untrue limit or panic.

### What I tried
- 60,000 random requests through the built command, against a brute-force model of my own. They had
  tied ranks, papers, substitutes, travel, overlapping bookings, leap days, and the years 1 and 9999.
  Every verdict, machine and outing matched. The limits were true, ruled out all that's better, kept
  rules 12 to 14, and were the same in the text and the JSON.
- About 90 odd inputs: repeated and unknown fields, nulls, fractions, the largest numbers, bad dates,
  control characters in names, and a file that's cut short, doubled or reached through a link. Also
  its own output as input, and closed input and output. Each was read rightly or refused.
- A caller in another project: a failed call, several calls in a row, and a limit with no date.
- For speed, 4,500 busy diaries with 366 first days, loans up to the year 9999, and 20,000 tied
  requests for one machine.

### Bug: a season takes over a minute and a half where 5 seconds would do
**Input.** One machine of 12 parts is shown weekly from 2000, and is promised until the end of 2031.
That uses 87% of the ten-year allowances of 11 parts. The last part, a lever, allows 60 turns a day.
200 schools each ask for 80 turns on any day in 2027. This Python prints it:

```python
import datetime as dt, json
wear = {"lux_hours_per_day": 400, "handling_minutes_per_day": 30}
decade = [{"measure": m, "limit": n, "window_days": 3650}
          for m, n in [("turns", 36000), ("light", 240000), ("handling", 18000)]]
lever = {"name": "lever", "allowances": [{"measure": "turns", "limit": 60, "window_days": 1}]}
parts = [{"name": f"p{i}", "allowances": decade} for i in range(11)] + [lever]
booked = [{"dates": str(dt.date(2000, 1, 1) + dt.timedelta(7 * i)), "turns_per_day": 60, **wear}
          for i in range(1670)]
requests = [{"id": f"s{i}", "rank": 1, "purpose": "demonstration", "machine": "A",
             "outing": {"dates": "2027-06-10", "turns_per_day": 80, **wear},
             "may_start": "2027-01-01/2027-12-31"} for i in range(200)]
machine = {"name": "A", "kind": "original", "parts": parts, "booked": booked}
print(json.dumps({"machines": [machine], "requests": requests}))
```

**The right answer** is 78 shortened and 122 refused, within seconds. With the lever first in
`parts`, the program gives the same verdicts and outings in 5 seconds. README.md gives under 2
seconds for 1,000 requests that can move, and warns only of many requests for one machine.

**What it did.** It gave that answer after 97 seconds, and just 100 of the schools take about as
long. Those 100 take 3 seconds if the ten-year allowances are doubled. On a like diary with 30 parts,
a single request took 20 seconds.

### For the owner to decide
I saw each of these. None breaks a written rule, but each could hurt someone.
1. **A paper that isn't marked `is_paper` has no protection on an outing of papers.** With a marked
   letter, and an unmarked manual that allows 100 lux-hours a year, the papers were granted 5,000 in
   a day.
2. **A request that's decided twice is granted twice.** If its outing is copied into `booked` but the
   request is left in, one that can move is "moved" to the day before, and charged again. The
   library also takes the same id in a later call, and gives it another day.
3. **A library caller can't turn a proposal down** without making a new collection. After a replica
   was proposed, asking again with `requires: original` got a sister, as NOTES.md suggests. But the
   replica stayed promised, and the next request for it was refused.
4. **An outing can be moved into the past.** On 8 January, with the machine out until the 20th, a
   request for the 10th or any day in January was moved to the 7th.
5. **A substitute may have other papers, or none.** A request for A's papers that requires an
   original got its sister's, though A has a manual and the sister only an invoice. A request for A
   with its papers got a sister that has none, and the answer didn't say so.
6. **A refusal needn't name the tightest part.** A lever allows 70 turns a day and a gear 10. A school
   that needs 80 is told only "lever of A allows 70 turns on any day". If it comes back needing 70,
   it's refused again, for the gear.
7. **A limit with no date can hide a booking** (the open question in NOTES.md), even on the very day
   that's asked. A school that needs 75 turns on 10 June, or any day in June, hears only "allows 60
   turns on any day", though the machine is out on the 10th.
8. **With no minimums, a scrap of the original comes before a whole replica.** Five days of 80 turns
   were cut to one day of one turn, while a replica stood free.
9. **Bookings that overlap, or are beyond an allowance, get no warning,** even future ones. Two
   promises of 500 turns on one day were accepted for a lever that allows 100 a year.
10. **A list of limits can still be too long to send.** A lever allows 60 turns in 7 days, and is
    booked for one turn each week. A request for 80 turns on any day in 2027 got 53 limits.

## 2027-01-08, a second review, of 59de40c
The code is the same as in the first review. I found another bug of speed, and no wrong decision,
untrue limit or panic.

### What I tried
- 2,000 random seasons of 12 requests, with loans of up to 800 days and windows up to a lifetime.
  The answers agreed when requests were decided one a run with each grant copied into `booked`, when
  dates were shifted by centuries, and when light, handling and travel were multiplied by about 10^13.
  Shuffling the parts changed no outing. For 1,424 requests I also tried each first day by itself.
- Those seasons against 020b33e, from before the last ticket. No verdict, machine or outing differed,
  nor any limit of a request that can't move. Of the 2,576 decisions whose limits were merged, 1,104
  then lost a limit as spare, so the open question in NOTES.md comes up often.
- Names with Unicode line breaks, direction marks, JSON's own punctuation and two spellings of one
  accent. Fields of the wrong type, and other ISO forms of dates.
- A caller in another project: a copied collection, 20,000 calls of one request each, and machines
  and requests written to JSON and read back.
- For speed, 4,000 long loans among past use and future promises, 100,000 machines, 500 papers on
  one machine, and 300 sisters that all list each other.

### Bug: 360 plain refusals take 100 seconds if a later loan has the last of a lifetime allowance
**Input.** 40 machines were each shown daily for 27 years. Each has one part, whose allowance for
life has a year's turns left, and ten requests. The first in rank takes those turns in 2029, and the
other nine ask for a year from March 2027. Unlike in the first review's bug, no request can move, and
there are no parts to reorder. This Python prints it:

```python
import datetime as dt, json
booked = [{"dates": str(dt.date(2000, 1, 1) + dt.timedelta(i)), "turns_per_day": 40}
          for i in range(9862)]
life = {"measure": "turns", "limit": 40 * (9862 + 365), "window_days": 3652425}
machines = [{"name": f"m{m}", "kind": "original", "booked": booked,
             "parts": [{"name": "lever", "allowances": [life]}]} for m in range(40)]
first, others = "2029-01-01/2029-12-31", "2027-03-01/2028-02-28"
requests = [{"id": f"m{m} r{i}", "rank": i, "purpose": "exhibition", "machine": f"m{m}",
             "outing": {"dates": others if i else first, "turns_per_day": 40}}
            for m in range(40) for i in range(10)]
print(json.dumps({"machines": machines, "requests": requests}))
```

**The right answer** is 40 granted and 360 refused, within seconds. With `first` and `others`
swapped, the program gives those counts in 0.8 seconds. README.md gives about 2 seconds for 10,000
requests with 27 years of history, and warns only of many requests for one machine.

**What it did.** It gave that answer after 101 seconds. With weekly shows in place of daily ones, it
takes 15. 020b33e is as slow, so the last ticket didn't bring this in.

### For the owner to decide
I saw each of these too. None breaks a written rule. The numbers go on from the first review's.

11. **A limit can show room that isn't there.** A lever allows 500 turns for life. It did 450 in 2020,
    and 40 are promised for 2028. A request that needs 60 on 2027-06-06 is told "allows 500 turns in
    the 3,652,425 days to 2027-06-06, and other outings use 450". One that needs 50 is refused too,
    since only 10 are left. This is like 6, but within one allowance.
12. **Someone who asks for a replica can use up the original,** if the replica lists it. A school
    asked for 500 turns of a replica that was out, and got the original's whole year. A scholar of
    the next rank, who required the original for 20 turns, was refused.
13. **Wear that's left out counts as none.** A six-month exhibition with no `lux_hours_per_day` was
    granted, with no warning, on a part that allows no light at all. So was a demonstration with no
    `turns_per_day`, on one that allows no turns.
14. **Only the command is strict about misspelled fields.** A library caller that used `json.decode`,
    and not `json.decode_strict`, read `"allowance"` as no allowances, and 5,000 turns were granted
    where 120 were left. `"require": "original"` was read as any machine. README.md doesn't say
    which to use.
15. **Light is never dimmed, as turns are cut.** A show at 400 lux-hours a day is refused outright by
    a part that allows 390 a day.
