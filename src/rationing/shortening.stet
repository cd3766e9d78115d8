// Finds how much of a request one machine can bear, from one first day.
import time { DayNumber }
import ./ledger { Ledger, Obstacle }
import ./outing { Outing, Units }
import ./outlook { Outlook }
import ./request { Request }
import ./rules

// The outing begins on `first`, the requester could use it, and the machine can bear it.
pub spec fn is_fit_from(first: Int, outing: Outing, ledger: Ledger, request: Request) -> Bool {
  outing.dates.first == first and rules.is_usable(outing, request) and ledger.fits(outing)
}

// Returns the outing with the most turns a day that fits and, of those, the one with the most days.
// Returns none if nothing fits that the requester could use.
pub fn best_from(edit outlook: Outlook, request: Request, first: DayNumber) -> Outing? {
  proved require outlook.dates == request.possible_dates()
  proved require rules.may_begin(first, request)
  claim if result is some(outing) { is_fit_from(first, outing, outlook.ledger, request) }
  claim every other: Outing {
    if is_fit_from(first, other, outlook.ledger, request) {
      not rules.would_rather(other, result, request)
    }
  }

  var too_many = request.outing.turns_per_day
  if longest_fit(edit outlook, request, first, too_many) is some(outing) { return outing }

  // Whatever fits would fit with fewer turns, so the most can be found by halving.
  var best = try longest_fit(edit outlook, request, first, request.fewest_turns())
  while too_many - best.turns_per_day > 1 {
    invariant every other: Outing {
      if is_fit_from(first, other, outlook.ledger, request) {
        other.turns_per_day < too_many
          and (other.turns_per_day < best.turns_per_day or other.dates.last <= best.dates.last)
      }
    }

    turns = best.turns_per_day + (too_many - best.turns_per_day) / 2
    if longest_fit(edit outlook, request, first, turns) is some(outing) {
      best = outing
    } else {
      too_many = turns
    }
  }

  best
}

// Halving alone won't do here. A longer outing may fit where a shorter one doesn't, because its way
// out and its way back no longer share a window.
fn longest_fit(
  edit outlook: Outlook,
  request: Request,
  first: DayNumber,
  turns_per_day: Units,
) -> Outing? {
  proved require outlook.dates == request.possible_dates()
  proved require rules.may_begin(first, request)
  require request.fewest_turns() <= turns_per_day <= request.outing.turns_per_day
  claim if result is some(outing) {
    is_fit_from(first, outing, outlook.ledger, request) and outing.turns_per_day == turns_per_day
  }

  // Nothing longer fits, with these turns or with more.
  claim every other: Outing {
    if is_fit_from(first, other, outlook.ledger, request) and other.turns_per_day >= turns_per_day {
      result is some(outing) and other.dates.last <= outing.dates.last
    }
  }

  var latest: Obstacle? = none, low = request.min_days
  for days in reverse request.min_days..request.outing.dates.days() + 1 {
    invariant if latest is some(obstacle) { outlook.ledger.is_true(obstacle, request.outing) }
    invariant every other: Outing {
      if is_fit_from(first, other, outlook.ledger, request)
          and other.turns_per_day >= turns_per_day {
        other.dates.days() < days
      }
    }

    outing = request.cut_to(first, days, turns_per_day)

    // One obstacle tends to rule out many lengths, and is far quicker to ask than the ledger.
    if latest is some(obstacle) and obstacle.blocks(outing) { continue }
    obstacle = outlook.obstacle(outing) else return outing
    latest = obstacle

    // The fullest window may be overdrawn by a hair, and the next fullest too. So this also looks
    // halfway down to `low`, for an obstacle that rules out all the lengths between.
    if days <= low { continue }
    middle = low + (days - low) / 2
    shorter = request.cut_to(first, middle, turns_per_day)
    if obstacle.blocks(shorter) { continue }
    if outlook.obstacle(shorter) is some(other) and other.blocks(outing) {
      latest = other
    } else {
      low = middle + 1
    }
  }

  none
}
