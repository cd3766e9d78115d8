# Notes

## Open questions about the spec
None.

## Rules that must always hold
1. No grant takes any part or paper beyond an allowance in any rolling window, counting past use,
   earlier promises and the other grants.
2. No part is promised for two outings at once, or without its rest before and after.
3. A request that requires the original is never given a replica, and a request for a replica is
   never given an original.
4. Nobody is given more days or turns than they asked for, less than they said they could use, or a
   first day that they didn't allow. The first day changes only for a gain: no nearer allowed day on
   that machine would give as much.
5. Nobody is moved, cut short or turned away unless a limit calls for it, and they're told which part
   set that limit. The limits that are named rule out all that they'd rather have had from that
   machine, from every allowed first day. A request is refused only if nothing of use fits on its
   machine or on any suitable substitute.
6. Within one call of `allocate`, or one run of the command, a request never loses anything to one
   that's ranked below it: adding or removing a request leaves each decision above it as it was.
   What an earlier call granted is a promise, which a later request can't take whatever its rank.
7. Turns and exposure are tallied exactly, in whole units.
8. Every booking that's accepted is charged to at least one part.
9. Any outing that's given can be copied into the `booked` list of the machine that was given, and is
   accepted there.
10. No decision gives the same limit twice. If the request can move, no limit is to spare, and no two
    for one allowance both say that other outings use 0.
11. A limit with no date names a real allowance of that part, with its true figures.
12. No exhibition is given a part that has an allowance of light without being charged some light.

## Other rules
- `may_start` limits only the first day. The outing may end after it, and after the dates asked.
- Travel counts on an outing's first day for the way out, and on its last for the way back.
- A window that bookings have already overdrawn stops only the outings that would add to it.
- A machine's own substitutes are tried, but not their substitutes.
- A substitute is charged the same wear as was asked, including the travel.
- If several parts stop an outing, the first in the machine's list is named. Its rest is looked at
  first, and then its allowances in the order listed. Of outings that clash, the one that begins first
  is named, and then the one that ends first. The order of `booked` changes no decision.
- If a request can't move, a shortened outing's limits are what stops more days, and then what stops
  more turns a day even over fewer days. A limit that does both keeps its first mention. A refusal's
  are what stops every length, with the fewest turns that are of use. Each of those takes one limit,
  unless travel stops only some lengths: a short loan may have both journeys in one window, while a
  long one runs into a booking. Then as many are named as it takes, with none to spare, and the one
  for the shortest comes first.
- If a request can move, each machine's limits are chosen as follows. None is then to spare, though
  another set might be smaller.
  1. The first days are gone through from the latest to the earliest. On each, the better outings
     with the turns that were given come first, and then the rest with one turn more, both from the
     shortest up. If nothing was given, it's every length with the fewest turns that are of use.
  2. Each outing that isn't yet ruled out adds its limit, by the order of parts and causes above.
  3. The limits are put in order of the date that each names: the other outing's first day, or the
     window's last. Ties stay as they were found.
  4. In that order, each is dropped if those that remain rule out everything better without it.
  5. If two or more that remain are for one allowance of one part, and say that other outings use 0,
     they become one limit with no date, where the first of them stood.
  6. Step 4 is done again, since a limit with no date rules out more than those that it stands for.
     That can drop a limit of any kind, even a booking, or another that has no date.
- One mistake in the input leaves every request undecided. Besides a field that's unknown, missing or
  out of range, these are the mistakes, and what's named if there's a choice:
  - A repeated machine name, request id, or part name within a machine, or an unknown machine.
  - A machine with no part that isn't a paper, or a paper with an allowance of turns.
  - A machine that's its own substitute, or lists one twice. Of several repeats, the one whose second
    mention comes first is named.
  - An outing of only papers that has turns, or is booked or asked for on a machine that has no papers.
    Of several such bookings, the first in `booked` is named.
  - A minimum above what's asked, or a request that requires an original but names a replica.
  - A `may_start` that leaves out the asked first day, is longer than 366 days, or from whose last day
    the whole outing would end after 9999-12-31. Of those three, the first that applies is reported.
  - An exhibition with no light that could be given a part that has an allowance of light. The first
    such part is named, looking at its own machine and then at the suitable substitutes in order.
- Names are compared exactly, so case and spaces matter.
