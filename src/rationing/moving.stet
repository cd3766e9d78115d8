// Finds the best that one machine can bear from any first day that a request allows.
import time { DayNumber }
import ./finding { Finding, are_true, rule_out }
import ./gain { gains }
import ./ledger { true_obstacle_stops }
import ./offers
import ./outing { Outing }
import ./outlook { Outlook }
import ./request { Request }
import ./rules
import ./shortening

// Returns the outing with the most turns a day that fits, then the most days, then the nearest
// first day, and then the earlier. Returns none if nothing fits that the requester could use.
pub fn best_fit(edit outlook: Outlook, request: Request) -> Outing? {
  proved require outlook.dates == request.possible_dates()
  claim offers.is_best_fit(result, outlook.ledger, request)

  // Nobody is moved for nothing: what fits as asked is given, and any nearer day would give less.
  claim if outlook.ledger.fits(request.outing) { result == request.outing }
  claim every other: Outing {
    if result is some(given)
        and rules.is_usable(other, request)
        and outlook.ledger.fits(other)
        and rules.days_moved(other, request) < rules.days_moved(given, request) {
      other.turns_per_day < given.turns_per_day
        or (other.turns_per_day == given.turns_per_day and rules.days(other) < rules.days(given))
    }
  }

  asked = request.outing.dates.first
  var best = shortening.best_from(edit outlook, request, asked), known = List<Finding>()

  // Each day is often a little better than its neighbor, and each that's better takes a search. So
  // this goes from long strides to short ones, and then few days improve on those before them.
  starts = request.start_days().each_day().sorted_by(day => -(day - asked).trailing_zeros())
  prove every day: DayNumber { starts.has(day) == rules.may_begin(day, request) }
  for at, first in starts {
    invariant if best is some(outing) {
      rules.is_usable(outing, request) and outlook.ledger.fits(outing)
    }

    invariant every other: Outing {
      if rules.would_rather(other, best, request) and outlook.ledger.fits(other) {
        other.dates.first != asked and not starts[..at].has(other.dates.first)
      }
    }

    if first != asked and can_improve(edit outlook, request, best, first, edit known) {
      best = shortening.best_from(edit outlook, request, first)
    }
  }

  best
}

// Whether something better than `best` fits from `first`.
fn can_improve(
  edit outlook: Outlook,
  request: Request,
  best: Outing?,
  first: DayNumber,
  edit known: List<Finding>,
) -> Bool {
  proved require outlook.dates == request.possible_dates()
  proved require rules.may_begin(first, request), are_true(known, outlook.ledger, request.outing)
  proved require if best is some(outing) { rules.is_usable(outing, request) }
  claim are_true(known, outlook.ledger, request.outing)
  claim result == any other: Outing {
    other.dates.first == first
      and rules.would_rather(other, best, request)
      and outlook.ledger.fits(other)
  }

  better = gains(request, best, first)
  for at, gain in better {
    invariant are_true(known, outlook.ledger, request.outing)
    invariant every done in better[..at] {
      every other: Outing {
        if done.has(other) { not outlook.ledger.fits(other) }
      }
    }

    if not rule_out(edit outlook, gain, edit known) { return true }
    prove every each in known {
      every other: Outing {
        if gain.has(other) and each.obstacle.rules_out(other) { not outlook.ledger.fits(other) }
      }
    } by {
      true_obstacle_stops(outlook.ledger, each.obstacle, other)
    }
  }

  false
}
