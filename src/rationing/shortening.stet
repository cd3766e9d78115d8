// Finds how much of a request one machine can bear.
import ./ledger { Ledger, Obstacle }
import ./outing { Outing, Units }
import ./request { Request }

// Returns the outing with the most turns a day that fits and, of those, the one with the most days.
// Returns none if nothing fits that the requester could use.
pub fn best_fit(ledger: Ledger, request: Request) -> Outing? {
  var too_many = request.outing.turns_per_day
  if longest_fit(ledger, request, too_many) is some(outing) { return outing }

  // Whatever fits would fit with fewer turns, so the most can be found by halving.
  var best = try longest_fit(ledger, request, request.fewest_turns())
  while too_many - best.turns_per_day > 1 {
    turns = best.turns_per_day + (too_many - best.turns_per_day) / 2
    if longest_fit(ledger, request, turns) is some(outing) {
      best = outing
    } else {
      too_many = turns
    }
  }

  best
}

// Halving won't do here. A longer outing may fit where a shorter one doesn't, because its way out
// and its way back no longer share a window.
fn longest_fit(ledger: Ledger, request: Request, turns_per_day: Units) -> Outing? {
  require turns_per_day <= request.outing.turns_per_day

  var latest: Obstacle? = none
  for days in reverse request.min_days..request.outing.dates.days() + 1 {
    outing = request.cut_to(days, turns_per_day)

    // One obstacle tends to rule out many lengths, and is far quicker to ask than the ledger.
    if latest is some(obstacle) and obstacle.blocks(outing) { continue }
    latest = ledger.obstacle(outing)
    if latest is none { return outing }
  }

  none
}

// Says why `best`, which `best_fit` returned, is no more than it is. That's what stops one more day
// and what stops one more turn a day, or if there's no fit, what stops the least that's of use.
pub fn limits(ledger: Ledger, request: Request, best: Outing?) -> List<Obstacle> {
  var denied = List<Outing>()
  if best is some(outing) {
    days = outing.dates.days()
    turns = outing.turns_per_day
    if days < request.outing.dates.days() { denied.push(request.cut_to(days + 1, turns)) }
    if turns < request.outing.turns_per_day { denied.push(request.cut_to(days, turns + 1)) }
  } else {
    denied.push(request.cut_to(request.min_days, request.fewest_turns()))
  }

  denied.map(outing => ledger.obstacle(outing) else panic("more than the best fit doesn't fit"))
}
