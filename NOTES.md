# Notes

## Open questions about the spec
- **Should a shortened outing give a limit just once, if it stops both more days and more turns?**
  It's given twice, once for each. Say that a gear allows 100 turns in 365 days, with 50 promised for
  June. Then 60 turns a day on two days in January are cut to 50 on one day, and the same line is
  printed twice. Dropping the repeat would change no grant, but would change the answer to an input
  that has no mistake.

## Rules that must always hold
1. No grant takes any part or paper beyond an allowance in any rolling window, counting past use,
   earlier promises and the other grants.
2. No part is promised for two outings at once, or without its rest before and after.
3. A request that requires the original is never given a replica.
4. Nobody is given more than they asked for, or less than they said they could use.
5. Nobody is cut short or turned away unless a limit calls for it, and they're told which part set
   that limit. The limits that are named rule out all that they'd rather have had from that machine.
6. Within one call of `allocate`, or one run of the command, a request never loses anything to one
   that's ranked below it: adding or removing a request leaves each decision above it as it was.
   What an earlier call granted is a promise, which a later request can't take whatever its rank.
7. Turns and exposure are tallied exactly, in whole units.
8. Every booking that's accepted is charged to at least one part.
9. Any outing that's given can be copied into the `booked` list of the machine that was given, and is
   accepted there.

## Other rules
- A sister counts as an original, and `this_machine` rules sisters out.
- A proposed substitute holds its allowance, before anyone accepts it.
- Shortening cuts days from the end, and doesn't move the first day. Turns a day are cut only if
  that isn't enough. So a machine that's still resting on the first day isn't offered.
- Travel counts on an outing's first day for the way out, and on its last for the way back.
- What's booked is taken as a fact, even if it overlaps or is beyond an allowance. A window that's
  already overdrawn stops only the outings that would add to it.
- There's no "today". A request for past dates is decided like any other.
- A machine's own substitutes are tried, but not their substitutes.
- A substitute that one machine lists twice is a mistake. Of several, the one whose second mention
  comes first is named. Machines may share a substitute, and sisters may list each other.
- A substitute is charged the same wear as was asked, including the travel, and brings its own
  papers if it has any. One that has none isn't offered for a request that takes only papers.
- To turn a proposal down, decide the requests again without that one, or with a stricter `requires`.
- If several parts stop the same outings, the first in the machine's list is named. Its rest is
  looked at before its allowances, and the window that's reported is the earliest that would be
  overdrawn.
- Of a part's allowances, the first in its list that's short is named. Of outings that clash, it's
  the one that begins first, and then the one that ends first. The order of `booked` changes no
  decision.
- A shortened outing's limits are what stops more days, and then what stops more turns a day even
  over fewer days. A refusal's are what stops every length, with the fewest turns that are of use.
- Each of those takes one limit, unless travel stops only some lengths: a short loan may have both
  journeys in one window, while a long one runs into a booking. Then as many are named as it takes,
  with none to spare, and the one for the shortest comes first.
- One mistake in the input leaves every request undecided. These are mistakes: a repeated machine
  name, request id, or part name within a machine; an unknown machine; a machine that's its own
  substitute; turns on an outing of only papers; a request for only the papers of a machine that has
  none; a minimum above what's asked; and a request that requires an original but names a replica.
- A booking of only papers, on a machine that has none, is a mistake whatever its dates or wear, even
  if nobody asks for that machine or its sister has papers. Of several, the first in `booked` is named.
- Names are compared exactly, so case and spaces matter.
