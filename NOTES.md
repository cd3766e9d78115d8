# Notes

## Open questions about the spec
- **Does a sister machine count as "the original"?** It's taken to, since only replicas are ruled
  out. A request can say `this_machine` to rule out sisters too.
- **Does a proposed substitute use up allowance before anyone accepts it?** It's taken to. Otherwise
  two proposals could both be accepted, and overdraw a part between them.
- **What is shortened?** Days are cut from the end, and the first day never moves. Turns a day are
  cut only if that isn't enough. So a machine that's still resting on the first day isn't offered.
- **When does travel count?** The way out counts on an outing's first day, and the way back on its
  last.

## Rules that must always hold
1. No grant takes any part or paper beyond an allowance in any rolling window, counting past use,
   earlier promises and the other grants.
2. No part is promised for two outings at once, or without its rest before and after.
3. A request that requires the original is never given a replica.
4. Nobody is given more than they asked for, or less than they said they could use.
5. Nobody is cut short or turned away unless a limit calls for it, and they're told which part set
   that limit.
6. A request never loses anything to one that's ranked below it.
7. Turns and exposure are tallied exactly, in whole units.
