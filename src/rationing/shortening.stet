// Finds how much of a request one machine can bear.
import ./ledger { Ledger, Obstacle }
import ./outing { Outing, Units }
import ./request { Request }
import ./rules

// `best` is usable and fits, and nothing better does. It's none only if nothing usable fits.
pub spec fn is_best_fit(best: Outing?, ledger: Ledger, request: Request) -> Bool {
  (if best is some(outing) {
    rules.is_usable(outing, request) and ledger.fits(outing)
  } else {
    true
  })
    and every other: Outing {
      if rules.is_usable(other, request) and ledger.fits(other) {
        best is some(outing) and rules.is_as_good(outing, other)
      }
    }
}

// Returns the outing with the most turns a day that fits and, of those, the one with the most days.
// Returns none if nothing fits that the requester could use.
pub fn best_fit(ledger: Ledger, request: Request) -> Outing? {
  claim is_best_fit(result, ledger, request)

  var too_many = request.outing.turns_per_day
  if longest_fit(ledger, request, too_many) is some(outing) { return outing }

  // Whatever fits would fit with fewer turns, so the most can be found by halving.
  var best = try longest_fit(ledger, request, request.fewest_turns())
  while too_many - best.turns_per_day > 1 {
    invariant every other: Outing {
      if rules.is_usable(other, request) and ledger.fits(other) {
        other.turns_per_day < too_many
          and (other.turns_per_day < best.turns_per_day or other.dates.last <= best.dates.last)
      }
    }

    turns = best.turns_per_day + (too_many - best.turns_per_day) / 2
    if longest_fit(ledger, request, turns) is some(outing) {
      best = outing
    } else {
      too_many = turns
    }
  }

  best
}

// Halving won't do here. A longer outing may fit where a shorter one doesn't, because its way out
// and its way back no longer share a window.
fn longest_fit(ledger: Ledger, request: Request, turns_per_day: Units) -> Outing? {
  require request.fewest_turns() <= turns_per_day <= request.outing.turns_per_day
  claim if result is some(outing) {
    rules.is_usable(outing, request)
      and ledger.fits(outing)
      and outing.turns_per_day == turns_per_day
  }

  // Nothing longer fits, with these turns or with more.
  claim every other: Outing {
    if rules.is_usable(other, request)
        and ledger.fits(other)
        and other.turns_per_day >= turns_per_day {
      result is some(outing) and other.dates.last <= outing.dates.last
    }
  }

  var latest: Obstacle? = none
  for days in reverse request.min_days..request.outing.dates.days() + 1 {
    invariant if latest is some(obstacle) { ledger.is_true(obstacle, request.outing) }
    invariant every other: Outing {
      if rules.is_usable(other, request)
          and ledger.fits(other)
          and other.turns_per_day >= turns_per_day {
        other.dates.days() < days
      }
    }

    outing = request.cut_to(days, turns_per_day)

    // One obstacle tends to rule out many lengths, and is far quicker to ask than the ledger.
    if latest is some(obstacle) and obstacle.blocks(outing) { continue }
    latest = ledger.obstacle(outing)
    if latest is none { return outing }
  }

  none
}

// The requester could use `other`, and would rather have it than `best`.
pub spec fn would_rather(other: Outing, best: Outing?, request: Request) -> Bool {
  rules.is_usable(other, request) and not (best is some(outing) and rules.is_as_good(outing, other))
}

// The obstacle is true, and rules out something that the requester would rather have than `best`.
pub spec fn is_real_limit(
  obstacle: Obstacle,
  best: Outing?,
  ledger: Ledger,
  request: Request,
) -> Bool {
  ledger.is_true(obstacle, request.outing) and any other: Outing {
    would_rather(other, best, request) and obstacle.rules_out(other)
  }
}

// Says why `best`, which `best_fit` returned, is no more than it is. That's what stops one more day
// and what stops one more turn a day, or if there's no fit, what stops the least that's of use.
pub fn limits(ledger: Ledger, request: Request, best: Outing?) -> List<Obstacle> {
  proved require is_best_fit(best, ledger, request)
  claim result.is_empty() == (best == request.outing)
  claim every obstacle in result { is_real_limit(obstacle, best, ledger, request) }
  claim every other: Outing {
    if would_rather(other, best, request) {
      any obstacle in result { obstacle.rules_out(other) }
    }
  }

  var denied = List<Outing>()
  if best is some(outing) {
    days = outing.dates.days()
    turns = outing.turns_per_day
    if days < request.outing.dates.days() { denied.push(request.cut_to(days + 1, turns)) }
    if turns < request.outing.turns_per_day { denied.push(request.cut_to(days, turns + 1)) }
  } else {
    denied.push(request.cut_to(request.min_days, request.fewest_turns()))
  }

  // So the panic can't happen.
  prove every outing in denied { not ledger.fits(outing) }
  denied.map(outing => ledger.obstacle(outing) else panic("more than the best fit doesn't fit"))
}
