# Rationing wear on museum machines

A library, and a small command, that share each antique calculator's allowance of crank turns,
light, handling and travel among ranked requests. Each request is granted, moved, shortened, given a
replica or a sister machine, or refused, and the answer names the part that set the limit.

    stet build -o tmp/ration
    tmp/ration examples/museum.json

One of the five answers in [examples/museum.txt](examples/museum.txt) is:

    spring show (exhibition, rank 2): shortened
      asked: Thomas 1850, 2027-03-01/2027-04-30 (61 days), 400 lux-hours a day, 320 km each way
      given: Thomas 1850, 2027-03-01/2027-03-30 (30 days), 400 lux-hours a day, 320 km each way
      limit: manual of Thomas 1850 allows 12000 lux-hours in the 365 days to 2027-03-31, and other outings use 0

A request that says `"may_start": "2027-03-01/2027-03-31"` can begin on any of those days. If the
machine is still resting on the first, it's moved:

    show (exhibition, rank 1): moved
      asked: Thomas 1850, 2027-03-01/2027-08-31 (184 days), may start 2027-03-01/2027-03-31
      given: Thomas 1850, 2027-03-02/2027-09-01 (184 days)
      limit: lever of Thomas 1850 is out on 2027-02-15, and rests 14 days between outings

If a request that can move would get two or more limits for one allowance that each end "and other
outings use 0", it gets one instead, with no date:

    school (demonstration, rank 1): shortened
      asked: Thomas 1850, 2027-06-10 (1 day), 80 turns a day, may start 2027-06-01/2027-06-30
      given: Thomas 1850, 2027-06-10 (1 day), 60 turns a day
      limit: lever of Thomas 1850 allows 60 turns on any day

For a longer window it reads "allows 300 handling minutes in any 7 days". It rules out every outing
whose own wear is beyond that allowance in some window, whenever it begins. A limit that's then to
spare, such as a booking on 20 June, is left out.

`-` in place of the file reads standard input, and `--json` prints the answers as JSON. The exit
code is 0 if every request was decided, even by a refusal, 1 for a mistake in the input, 2 for a
wrong command line or a file that can't be read, and 3 if output was lost. A closed pipe ends it
with 141.

**The command saves nothing.** To keep a promise, copy its `outing` from the JSON output into that
machine's `booked` list, and take the request out.

## The input
One JSON object has `machines` and `requests`, as in [examples/museum.json](examples/museum.json).
All numbers are whole, and an unknown field is a mistake. Fields in bold are required.

| In | Field | Meaning |
|-|-|-|
| a machine | **`name`**, **`kind`** | Its kind is `original` or `replica`. |
| | **`parts`** | Its parts and papers. At least one isn't a paper. |
| | `substitutes` | The names of its replicas and sisters, each once, in the order to offer them. |
| | `booked` | Outings: past use, and promises already made. |
| a part | **`name`**, `is_paper` | A paper can't have an allowance of turns. |
| | `rest_days` | Clear days between outings. The default is 0. |
| | `allowances` | Any number of them. A measure that has none has no limit. |
| an allowance | **`measure`** | `turns`, `light` (lux-hours), `handling` (minutes) or `travel` (km). |
| | **`limit`**, **`window_days`** | At most so much in any so many days in a row. The longest window, 3652425 days, is a limit for life. |
| an outing | **`dates`** | `2027-03-01`, or `2027-03-01/2027-04-30`, which includes both days. |
| | `takes` | `everything` (the default), `machine` without its papers, or only `papers`. |
| | `turns_per_day`, `lux_hours_per_day`, `handling_minutes_per_day`, `km_each_way` | The wear on each part that it takes. The default is 0. |
| a request | **`id`**, **`machine`**, **`outing`** | Who asks, for which machine, and for what. |
| | **`rank`** | The lowest number is served first. Ties go in the order given. |
| | **`purpose`** | `exhibition`, `research` or `demonstration`. It's only a label, except that an exhibition has to give its light. |
| | `requires` | `any_machine` (the default), `original`, which allows a sister, or `this_machine`. |
| | `may_start` | The days on which the outing may begin, written like `dates`. It includes the asked first day, which is the default. It has at most 366 days, and from its last the whole outing has to end by 9999-12-31. |
| | `min_days`, `min_turns_per_day` | The least that's of use. The defaults are 1 day, and 1 turn if any are asked. |

**Wear that's left out counts as none,** in a booking or a request, and there's no warning. The one
exception is an exhibition whose light is 0 or left out. That request is a mistake if it would take a
part that has an allowance of light, on its own machine or on any suitable substitute, needed or not.
A library caller gets `:no_light(request, machine, part)`.

**A booking of `papers` is charged only to the parts that are marked `is_paper`.** On a machine that
has none, such a booking is a mistake, so if you take a machine's last paper off its list, take its
bookings of `papers` off too. If the machine has another paper, the program can't tell that a mark
was forgotten, and the unmarked part isn't charged.

## How a request is decided
An outing fits if every part that it takes has room in every window, and gets its rest. A machine's
best, from any allowed first day, has the most turns a day, then the most days, then the first day
nearest to the one asked, and then the earlier.
1. It's **granted** if it fits as asked.
2. It's **moved** if its machine can give all its days and turns from another first day.
3. Otherwise it's **shortened** to its machine's best, which may begin on another day too.
4. If not even the least that's of use fits, it's **substituted**: by the first substitute that can
   give all its days and turns, or else by the first that can give enough. It gets that one's best.
5. Otherwise it's **refused**.

Only a *suitable* substitute is tried. `requires` has to allow it, and for an outing of only papers it
has to have some. An original is never suitable for a request that names a replica.

## The library
In your own project, run `stet add DIR museum/rationing`, where DIR is this folder, and then
`import museum/rationing`. [rationing.stet](rationing.stet) lists its types, and its code is in
src/rationing/. It reads no files and no clock.

Make a `Collection` of `Machine`s, and call `allocate` with a list of `Request`s to get a `Decision`
for each. The collection remembers its grants from one call to the next, so ranks only compete
within a call. Building a `Request` whose `may_start` or minimums break the rules above panics, and
reading one from JSON fails.

A limit's `obstacle.cause` is `:rest(clash)`, `:allowance(shortfall)` for one window, or
`:any_window(allowance)` for a limit with no date, whose `obstacle.date()` is none.
[examples/demo.stet](examples/demo.stet) is a whole program:

    stet build examples/demo.stet -o tmp/demo && tmp/demo

## What's proved and what's tested
These are proved of the library's `Collection.new` and `allocate`, for every input. The command's
reading and printing are only tested. The claims' main terms are defined in
[rules.stet](src/rationing/rules.stet) and [fairness.stet](src/rationing/fairness.stet). A grant here
is any outing that's given, even if it's moved, shortened or on a substitute.

**Wear and rest**
- No grant takes a part beyond an allowance in any rolling window, counting all that's booked and all
  other grants. The tallies are exact.
- Every grant leaves each part that it takes its rest days, before and after every other outing.
- Every grant, and every booking that's accepted, is charged to at least one part.
- No exhibition is given a part that has an allowance of light without being charged some light.

Bookings aren't held to the first two rules. Those that overlap, or are beyond an allowance, are
accepted with no warning.

**Who gets what**
- Within one call, requests are decided in order of rank, each once, and ties in the order given. A
  request that's sent again in a later call counts as a new one, even with the same id.
- Adding a request to a call, or removing one, changes no grant or refusal that's decided before it
  in that call ([priority.stet](src/rationing/priority.stet)).
- A request gets the machine that the five steps above call for, counting just what's booked and
  what was granted before its turn. It gets that machine's best, from any allowed first day.
- A request that requires an original is never given a replica, and one that requires
  `this_machine` is never given another. A request for a replica is never given an original.
- Nobody is given more days or turns than they asked for, or less than the least that they could use.
- An outing begins on a day that its request allows. Its first day changes only for a gain: no nearer
  allowed day on that machine would give as much.
- A request is refused exactly when nothing of use fits from any allowed first day, on its machine or
  on a suitable substitute.

**The limits that are named**
- A decision names a limit for each machine that fell short, and for no other. The machine that was
  asked for falls short unless it's given just as asked. A substitute does if it's given but moved or
  shortened, or if it's suitable and the request is refused.
- Each limit names a real part, with true figures. One with no date names one of that part's
  allowances.
- A limit that names a window rules out an outing that the requester would rather have. Of that
  allowance's windows that this outing would overdraw, it names the one in which other outings use
  the most, and the earliest of those.
- A machine's limits together rule out every outing that the requester could use and would rather
  have from it, and each rules out at least one. A part that isn't named may be in the way too, and
  may allow less than the one that is.
- The list of limits that's worked out for one machine has no repeat. If the request can move, none
  of them is to spare, and each allowance has at most one that says "other outings use 0" or has no
  date ([moving.stet](src/rationing/moving.stet)). That a decision gives just that list, once, is
  only tested.

**Mistakes and crashes**
- A call fails exactly when its machines or requests have a mistake, such as a substitute that's
  listed twice, and then it changes nothing. [NOTES.md](NOTES.md) lists the mistakes.
- Any one grant from a collection's first call can be added to the `booked` list of the machine that
  was given, and the machines are still accepted ([rebooking.stet](src/rationing/rebooking.stet)).
- `allocate` always ends, and neither call panics, except that the tallying is checked at run time
  for overflow and for the depth of its stack. An overflow would take trillions of outings. The
  proofs say nothing of time or memory.

**Only tested**
- Which limits are named when several would do, and so which outing a window is the fullest for,
  their order, and that a request leaves the limits of the decisions above it as they were. Whole
  decisions, limits and all, are compared with a day-by-day model on random museums, in one call and
  over several.
- That a limit keeps its date if it's the only one for its allowance to say "other outings use 0", or
  if the request can't move.
- For a request that can't move, that no limit is to spare among those that stop more days, among
  those that stop more turns, or among those of a refusal.
- Which mistake is reported, such as which booking, repeated substitute or unlit part it names.
- That a refusal goes through each substitute only once.
- That all the grants of several calls can be booked together, and then count as they did before.
- The command: reading the JSON and its dates, printing the decisions, and its messages and exit
  codes. The ranges of numbers, and the rules within one part, outing or request, such as those for
  `may_start`, are checked at run time as each is read.
- Speed. test/large.py runs 10,000 requests on 200 machines with 27 years of history, which takes
  about a second, and audits the grants of 20 of them. It does the same for 1,000 requests with 90
  first days each, which takes less. test/seasons.py times seasons whose allowances are nearly spent.
  Most take under a second, but 200 requests that can move take about 4 if the machine has some 80
  long allowances, no two with the same measure and window. Each request looks at all of its
  machine's outings, so twice the requests for one machine can take four times as long.
- That another project can add the library and call it (test/package.sh).
