// Finds how much of a request one machine can bear.
import ./ledger { Ledger, Obstacle }
import ./outing { Outing, Units }
import ./request { Days, Request }
import ./rules

// `best` is usable and fits, and nothing better does. It's none only if nothing usable fits.
pub spec fn is_best_fit(best: Outing?, ledger: Ledger, request: Request) -> Bool {
  (if best is some(outing) {
    rules.is_usable(outing, request) and ledger.fits(outing)
  } else {
    true
  })
    and every other: Outing {
      if rules.is_usable(other, request) and ledger.fits(other) {
        best is some(outing) and rules.is_as_good(outing, other)
      }
    }
}

// Returns the outing with the most turns a day that fits and, of those, the one with the most days.
// Returns none if nothing fits that the requester could use.
pub fn best_fit(ledger: Ledger, request: Request) -> Outing? {
  claim is_best_fit(result, ledger, request)

  var too_many = request.outing.turns_per_day
  if longest_fit(ledger, request, too_many) is some(outing) { return outing }

  // Whatever fits would fit with fewer turns, so the most can be found by halving.
  var best = try longest_fit(ledger, request, request.fewest_turns())
  while too_many - best.turns_per_day > 1 {
    invariant every other: Outing {
      if rules.is_usable(other, request) and ledger.fits(other) {
        other.turns_per_day < too_many
          and (other.turns_per_day < best.turns_per_day or other.dates.last <= best.dates.last)
      }
    }

    turns = best.turns_per_day + (too_many - best.turns_per_day) / 2
    if longest_fit(ledger, request, turns) is some(outing) {
      best = outing
    } else {
      too_many = turns
    }
  }

  best
}

// Halving won't do here. A longer outing may fit where a shorter one doesn't, because its way out
// and its way back no longer share a window.
fn longest_fit(ledger: Ledger, request: Request, turns_per_day: Units) -> Outing? {
  require request.fewest_turns() <= turns_per_day <= request.outing.turns_per_day
  claim if result is some(outing) {
    rules.is_usable(outing, request)
      and ledger.fits(outing)
      and outing.turns_per_day == turns_per_day
  }

  // Nothing longer fits, with these turns or with more.
  claim every other: Outing {
    if rules.is_usable(other, request)
        and ledger.fits(other)
        and other.turns_per_day >= turns_per_day {
      result is some(outing) and other.dates.last <= outing.dates.last
    }
  }

  var latest: Obstacle? = none
  for days in reverse request.min_days..request.outing.dates.days() + 1 {
    invariant if latest is some(obstacle) { ledger.is_true(obstacle, request.outing) }
    invariant every other: Outing {
      if rules.is_usable(other, request)
          and ledger.fits(other)
          and other.turns_per_day >= turns_per_day {
        other.dates.days() < days
      }
    }

    outing = request.cut_to(days, turns_per_day)

    // One obstacle tends to rule out many lengths, and is far quicker to ask than the ledger.
    if latest is some(obstacle) and obstacle.blocks(outing) { continue }
    latest = ledger.obstacle(outing)
    if latest is none { return outing }
  }

  none
}

// The requester could use `other`, and would rather have it than `best`.
pub spec fn would_rather(other: Outing, best: Outing?, request: Request) -> Bool {
  rules.is_usable(other, request) and not (best is some(outing) and rules.is_as_good(outing, other))
}

// The obstacle is true, and rules out something that the requester would rather have than `best`.
pub spec fn is_real_limit(
  obstacle: Obstacle,
  best: Outing?,
  ledger: Ledger,
  request: Request,
) -> Bool {
  ledger.is_true(obstacle, request.outing) and any other: Outing {
    would_rather(other, best, request) and obstacle.rules_out(other)
  }
}

// Says why `best`, which `best_fit` returned, is no more than it is. That's what stops more days
// and then what stops more turns a day, or if there's no fit, what stops everything that's of use.
pub fn limits(ledger: Ledger, request: Request, best: Outing?) -> List<Obstacle> {
  proved require is_best_fit(best, ledger, request)
  claim result.is_empty() == (best == request.outing)
  claim every obstacle in result { is_real_limit(obstacle, best, ledger, request) }
  claim every other: Outing {
    if would_rather(other, best, request) {
      any obstacle in result { obstacle.rules_out(other) }
    }
  }

  asked = request.outing.dates.days()
  outing =
    best else return obstacles(ledger, request, request.min_days, asked, request.fewest_turns())

  days = outing.dates.days()
  turns = outing.turns_per_day
  var found = List<Obstacle>()
  if days < asked {
    found.append(obstacles(ledger, request, days + 1, asked, turns))
  }

  if turns < request.outing.turns_per_day {
    for obstacle in obstacles(ledger, request, request.min_days, days, turns + 1) {
      found.push_unique(obstacle)
    }
  }

  found
}

// The requester could use `other`, which has `fewest` to `most` days and at least `turns` a day.
spec fn is_among(other: Outing, request: Request, fewest: Int, most: Int, turns: Int) -> Bool {
  rules.is_usable(other, request)
    and fewest <= other.dates.days() <= most
    and other.turns_per_day >= turns
}

// An obstacle, and the longest outing that it's needed to rule out.
data Bar { obstacle: Obstacle, longest: Outing }

// Returns obstacles that together rule out every length from `fewest` to `most` days, with none to
// spare, and the one for the shortest first. One is enough unless travel stops only some lengths.
fn obstacles(
  ledger: Ledger,
  request: Request,
  fewest: Days,
  most: Days,
  turns: Units,
) -> List<Obstacle> {
  proved require request.min_days <= fewest <= most <= request.outing.dates.days()
  proved require request.fewest_turns() <= turns <= request.outing.turns_per_day
  proved require every other: Outing {
    if is_among(other, request, fewest, most, turns) { not ledger.fits(other) }
  }

  claim not result.is_empty()
  claim every obstacle in result {
    ledger.is_true(obstacle, request.outing) and any other: Outing {
      is_among(other, request, fewest, most, turns) and obstacle.rules_out(other)
    }
  }

  claim every other: Outing {
    if is_among(other, request, fewest, most, turns) {
      any obstacle in result { obstacle.rules_out(other) }
    }
  }

  // Usually what stops the shortest stops them all, which saves going through the lengths.
  shortest = request.cut_to(fewest, turns)
  whole = request.cut_to(most, turns)
  if ledger.obstacle(shortest) is some(obstacle) and obstacle.blocks(whole) {
    proof rules_out_all_between(obstacle, request, shortest, whole)
    return [obstacle]
  }

  var bars = List<Bar>()
  for days in reverse fewest..most + 1 {
    invariant every bar in bars {
      ledger.is_true(bar.obstacle, request.outing)
        and is_among(bar.longest, request, days, most, turns)
        and bar.longest.turns_per_day == turns
        and bar.obstacle.rules_out(bar.longest)
    }

    invariant every j in 0..bars.size {
      every i in 0..j { bars[j].longest.dates.last <= bars[i].longest.dates.last }
    }

    invariant every other: Outing {
      if is_among(other, request, days, most, turns) {
        any bar in bars {
          other.dates.last <= bar.longest.dates.last and bar.obstacle.rules_out(other)
        }
      }
    }

    outing = request.cut_to(days, turns)
    if bars.last() is some(bar) and bar.obstacle.blocks(outing) {
      proof rules_out_all_between(bar.obstacle, request, outing, outing)
      continue
    }

    obstacle = ledger.obstacle(outing) else panic("more than the best fit doesn't fit")

    // If it also stops an earlier bar's longest outing, it stops all between, and takes their
    // place.
    needed = bars.find_where(each => obstacle.blocks(each.longest)) else bars.size
    longest = bars.get(needed)?.longest else outing
    proof rules_out_all_between(obstacle, request, outing, longest)
    bars.truncate(needed)
    bars.push(Bar { obstacle, longest })
  }

  bars.reversed().map(bar => bar.obstacle)
}

// The lengths that an obstacle rules out have no gaps, and more turns never get past it.
proof fn rules_out_all_between(obstacle: Obstacle, request: Request, a: Outing, b: Outing) {
  require rules.is_usable(a, request), rules.is_usable(b, request)
  require obstacle.rules_out(a), obstacle.rules_out(b), a.turns_per_day == b.turns_per_day
  claim every other: Outing {
    if is_among(other, request, a.dates.days(), b.dates.days(), a.turns_per_day) {
      obstacle.rules_out(other)
    }
  }
}
