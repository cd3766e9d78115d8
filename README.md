# Rationing wear on museum machines

Everyone wants to see a museum's oldest calculator turn, and every turn wears it. This library, and
the small command that drives it, help a conservator to share that wear among exhibitions,
researchers and demonstrations.

You list each machine's **parts**, which include its papers. A part can have **allowances** of crank
turns, light, handling and travel. An allowance is the most that the part may bear in any **window**
of so many days in a row, such as 500 turns in any 365 days. An **outing** is one time that a machine
leaves its store, and a part may need days of rest between outings. You also list the outings that
are **booked**, whether past or promised, and the ranked **requests** for new ones.

Each request is then granted, moved to other dates, shortened, offered a **substitute** or refused.
A substitute is a replica, or another original that's called a sister. If a request isn't granted as
it stands, the answer gives **limits**, which say what part is in the way and why.

## A first run
Build the command, in this folder:

    stet build -o tmp/ration

Here the lever allows 500 turns a year, and 300 of them are booked. Three requests want the rest.

```sh
tmp/ration - <<'END'
{
  "machines": [
    { "name": "Thomas 1850", "kind": "original", "substitutes": ["Thomas replica"],
      "parts": [{ "name": "lever", "rest_days": 14,
                  "allowances": [{ "measure": "turns", "limit": 500, "window_days": 365 }] }],
      "booked": [{ "dates": "2027-02-15", "turns_per_day": 300 }] },
    { "name": "Thomas replica", "kind": "replica", "parts": [{ "name": "body" }] }
  ],
  "requests": [
    { "id": "gala", "rank": 1, "purpose": "demonstration", "machine": "Thomas 1850",
      "outing": { "dates": "2027-03-01", "turns_per_day": 150 },
      "may_start": "2027-03-01/2027-03-31" },
    { "id": "scholar", "rank": 2, "purpose": "research", "machine": "Thomas 1850",
      "outing": { "dates": "2027-06-10", "turns_per_day": 80 } },
    { "id": "school", "rank": 3, "purpose": "demonstration", "machine": "Thomas 1850",
      "outing": { "dates": "2027-09-01", "turns_per_day": 40 } }
  ]
}
END
```

The gala waits a day for the lever's rest, the scholar gets the last 50 turns, and the school is
offered the replica:

```text
gala (demonstration, rank 1): moved
  asked: Thomas 1850, 2027-03-01 (1 day), 150 turns a day, may start 2027-03-01/2027-03-31
  given: Thomas 1850, 2027-03-02 (1 day), 150 turns a day
  limit: lever of Thomas 1850 is out on 2027-02-15, and rests 14 days between outings

scholar (research, rank 2): shortened
  asked: Thomas 1850, 2027-06-10 (1 day), 80 turns a day
  given: Thomas 1850, 2027-06-10 (1 day), 50 turns a day
  limit: lever of Thomas 1850 allows 500 turns in the 365 days to 2027-06-10, and other outings use 450

school (demonstration, rank 3): substituted
  asked: Thomas 1850, 2027-09-01 (1 day), 40 turns a day
  given: Thomas replica, 2027-09-01 (1 day), 40 turns a day
  limit: lever of Thomas 1850 allows 500 turns in the 365 days to 2027-09-01, and other outings use 500
```

The `-` reads standard input. You can name a file instead, as in `tmp/ration examples/museum.json`,
which prints [examples/museum.txt](examples/museum.txt). Add `--json` to get the answers as JSON.

The exit code is 0 if every request was decided, even by a refusal. It's 1 for a mistake in the
input, 2 for a wrong command line or a file that can't be read, 3 if output was lost, and 141 if a
pipe was closed.

**The command saves nothing.** To keep a promise, copy its `outing` from the JSON output into the
`booked` list of the machine that was given, and take the request out.

## The input
One JSON object has `machines` and `requests`, as in [examples/museum.json](examples/museum.json).
All numbers are whole, and an unknown field is a mistake. Fields in bold are required.

| In | Field | Meaning |
|-|-|-|
| a machine | **`name`**, **`kind`** | Its kind is `original` or `replica`. |
| | **`parts`** | Its parts and papers. At least one isn't a paper. |
| | `substitutes` | The names of its replicas and sisters, each once, in the order to offer them. |
| | `booked` | Outings: past use, and promises already made. |
| a part | **`name`**, `is_paper` | A paper can't have an allowance of turns. |
| | `rest_days` | Clear days between outings. The default is 0. |
| | `allowances` | Any number of them. A measure that has none has no limit. |
| an allowance | **`measure`** | `turns`, `light` (lux-hours), `handling` (minutes) or `travel` (km). |
| | **`limit`**, **`window_days`** | At most so much in any so many days in a row. The longest window, 3652425 days, is a limit for life. |
| an outing | **`dates`** | `2027-03-01`, or `2027-03-01/2027-04-30`, which includes both days. |
| | `takes` | `everything` (the default), `machine` without its papers, or only `papers`. |
| | `turns_per_day`, `lux_hours_per_day`, `handling_minutes_per_day`, `km_each_way` | The wear on each part that it takes. The default is 0. |
| a request | **`id`**, **`machine`**, **`outing`** | Who asks, for which machine, and for what. |
| | **`rank`** | The lowest number is served first. Ties go in the order given. |
| | **`purpose`** | `exhibition`, `research` or `demonstration`. It's only a label, except that an exhibition has to give its light. |
| | `requires` | `any_machine` (the default), `original`, which allows a sister, or `this_machine`. |
| | `may_start` | The days on which the outing may begin, written like `dates`. It includes the asked first day, which is the default. It has at most 366 days, and from its last the whole outing has to end by 9999-12-31. |
| | `min_days`, `min_turns_per_day` | The least that's of use. The defaults are 1 day, and 1 turn if any are asked. |

**There's no "today".** The program never looks at the clock, so it decides past dates like any
others, and it can move an outing into the past. Leave the days that have passed out of `may_start`.

**Wear that's left out counts as none,** in a booking or a request, and there's no warning. The one
exception is an exhibition whose light is 0 or left out. That request is a mistake if it would take a
part that has an allowance of light, on its own machine or on any suitable substitute, needed or not.
Any light above 0 is accepted, since the program can't know the gallery's.

**Bookings are taken as facts.** Those that overlap, or are beyond an allowance, are accepted with no
warning.

**A booking of `papers` is charged only to the parts that are marked `is_paper`.** On a machine that
has none, such a booking is a mistake, so if you take a machine's last paper off its list, take its
bookings of `papers` off too. If the machine has another paper, the program can't tell that a mark
was forgotten, and the unmarked part isn't charged.

## How a request is decided
An outing *fits* if every part that it takes has room in every window, and gets its rest. Of the
outings that fit, from any allowed first day, a machine's *best* has the most turns a day. Ties go to
the most days, then to the first day that's nearest to the one asked, and then to the earlier.
1. The request is **granted** if it fits as asked.
2. It's **moved** if its machine can give all its days and turns from another first day.
3. Otherwise it's **shortened** to its machine's best, which may begin on another day too.
4. If not even the least that's of use fits, it's **substituted** by the first substitute that can
   give all its days and turns, or else by the first that can give enough. It gets that one's best.
5. Otherwise it's **refused**.

Only a *suitable* substitute is tried. `requires` has to allow it, and for an outing of only papers it
has to have some. An original is never suitable for a request that names a replica.

Some of what follows from this may surprise you.
- **Only days and turns are cut.** Light is never dimmed, so a show at 400 lux-hours a day gets
  nothing from a machine that allows 390 a day.
- **Without minimums, a scrap of the original comes before a whole replica.** Five days of 80 turns
  can be cut to one day of one turn while a replica stands free. Set `min_days` and
  `min_turns_per_day` to prevent that.
- **A substitute brings its own papers, or none.** Someone who wants one machine's manual may get its
  sister's invoice. A request for `everything` may get a machine with no papers, and isn't told so.
- **A proposed substitute holds its allowance** before anyone accepts it, so later requests can't use
  that share. To turn it down, run the command again without that request, or with a stricter
  `requires`.

## How to read a limit
A limit names a part of a machine, and says one of three things about it.
- The part **"is out on"** another outing's dates, and may have to rest before and after them.
- The part **"allows"** so much in the window that ends on some date, **"and other outings use"** so
  much of that. What's left there is too little.
- The part **"allows"** so much **"on any day"**, or **"in any"** so many days. This limit has no
  date. It rules out every outing whose own wear is beyond that allowance, whenever it begins.

Only a request that *can move*, because its `may_start` has more than one day, gets a limit with no
date. That takes the place of two or more limits for one allowance that would each end "and other
outings use 0". Such a request also isn't given a limit that's *to spare*, which is one that the
others make needless. So a booking that's in the way may go unmentioned.

A part that isn't named may be in the way too, and may allow less than the one that is.

## The library
In your own project, run `stet add DIR museum/rationing`, where DIR is this folder, and then
`import museum/rationing`. [rationing.stet](rationing.stet) lists its types, and its code is in
src/rationing/. It reads no files and no clock.

Make a `Collection` of `Machine`s, and call `allocate` with a list of `Request`s to get a `Decision`
for each. [examples/demo.stet](examples/demo.stet) is a whole program:

    stet build examples/demo.stet -o tmp/demo && tmp/demo

- **Read JSON with `json.decode_strict`.** With `json.decode`, a misspelled field such as
  `"allowance"` silently drops a limit.
- The collection remembers its grants from one call to the next, so ranks only compete within a call.
  A request that's sent again in a later call counts as a new one, even with the same id.
- It remembers proposals too, and **you can turn one down only by making a new collection.** Copy the
  grants that you want to keep into their machines' `booked` lists first.
- `Collection.new` and `allocate` fail with a `Mistake`, such as `:no_light(request, machine, part)`
  for an exhibition with no light.
- Building a `Request` whose `may_start` or minimums break the rules above panics, and reading one
  from JSON fails.
- A limit's `obstacle.cause` is `:rest(clash)`, `:allowance(shortfall)` or `:any_window(allowance)`,
  for the three kinds above. For the last, `obstacle.date()` is none.

## What's proved
The compiler proves these of the library's `Collection.new` and `allocate`, for every input. A grant
here is any outing that's given, even if it's moved, shortened or on a substitute.

**Grants keep to the allowances and the rests.**
- No grant takes a part beyond an allowance in any window, counting all that's booked and all other
  grants. The tallies are exact.
- Every grant leaves each part that it takes its rest days, before and after every other outing.
- Every grant, and every booking that's accepted, is charged to at least one part.
- No exhibition is given a part that has an allowance of light without being charged some light.

**A grant keeps to its request's terms.**
- A request that requires an original is never given a replica, and one that requires
  `this_machine` is never given another. A request for a replica is never given an original.
- A grant begins on a day that its request allows. It has no more days or turns than were asked, and
  no fewer than the minimums.

**Requests are decided by rank, and by the five steps.**
- Within one call, requests are decided once each, in order of rank, and ties in the order given.
- A request gets the machine that the five steps above call for, and that machine's best outing. Only
  the bookings, and the grants before its turn, count against it.
- An outing is moved only for a gain. No nearer allowed day on that machine would give as much.
- A request is refused exactly when nothing of use fits, on its machine or on a suitable substitute.
- Adding a request to a call, or removing one, changes no grant or refusal that's decided before it,
  so long as the call has no mistake.

**The limits tell the truth.**
- A decision has a limit for each machine that fell short, and for no other. The machine that was
  asked for falls short unless it's given just as asked. A substitute falls short if it's given but
  moved or shortened, or if it's suitable and the request is refused.
- Each limit names a real part, with true figures.
- Together, a machine's limits rule out every outing that the requester could use and would rather
  have from it. Each limit rules out at least one of those.
- A limit that names a window names the fullest that one such outing would overdraw. That's the window
  in which other outings use the most of the allowance, or the earliest if several tie.
- The list of limits that's worked out for one machine has no repeat. If the request can move, none
  is to spare, and each allowance has at most one that says "other outings use 0" or has no date.
  That a decision gives just that list, once, is only tested.

**A call fails only for a mistake.**
- A call fails exactly when its machines or requests have a mistake, such as a substitute that's
  listed twice, and then it changes nothing. [NOTES.md](NOTES.md) lists the mistakes. Those within
  one part, outing or request never reach a call, since they're checked at run time as it's made.
- Any one grant from a collection's first call can be added to the `booked` list of the machine that
  was given, and the machines are still accepted.
- `allocate` always ends, and neither call panics, except that the tallying is checked at run time
  for overflow and for the depth of its stack. An overflow would take trillions of outings. The
  proofs say nothing of time or memory.

The main claims are in [collection.stet](src/rationing/collection.stet),
[ledger.stet](src/rationing/ledger.stet), [explaining.stet](src/rationing/explaining.stet),
[priority.stet](src/rationing/priority.stet) and [rebooking.stet](src/rationing/rebooking.stet). Most
of their terms are defined in [rules.stet](src/rationing/rules.stet),
[offers.stet](src/rationing/offers.stet) and [fairness.stet](src/rationing/fairness.stet).
`stet prove --thorough` checks them.

## What's only tested
`stet test --thorough --scripts` runs the tests. They compare whole decisions, limits and all, with a
day-by-day model on random museums, in one call and over several. Only tests cover the following.
- The command reads the JSON and its dates, prints the decisions, and gives the right messages and
  exit codes. The ranges of numbers, and the rules within one part, outing or request, such as those
  for `may_start`, are checked at run time as each is read.
- Where several limits would do, the ones that are named, and their order, are as NOTES.md says. That
  includes which outing a window is the fullest for.
- A request leaves the limits of the decisions above it as they were.
- A limit keeps its date if it's the only one for its allowance to say "other outings use 0", or if
  the request can't move.
- If a request can't move, no limit is to spare among those that stop more days, among those that
  stop more turns, or among those of a refusal.
- A mistake's message names the right thing, such as the booking, the substitute or the unlit part.
- A refusal goes through each substitute only once.
- All the grants of several calls can be booked together, and then count as they did before.
- Another project can add the library and call it, and the first run above prints what's shown.
- The program is fast. test/large.py runs 10,000 requests on 200 machines with 27 years of history,
  which takes a second or two, and audits the grants of 20 of them. It does the same for 1,000
  requests with 90 first days each, which takes less. test/seasons.py times seasons whose allowances
  are nearly spent. Most take under a second, but 200 requests that can move take 4 to 8 seconds if
  the machine has some 80 long allowances, no two with the same measure and window. Each request looks
  at all of its machine's outings, so twice the requests for one machine can take four times as long.
