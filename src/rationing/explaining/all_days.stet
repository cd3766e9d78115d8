// The limits of a request that can move, which have to account for every first day that it allows.
part of explaining

// This follows the six steps in NOTES.md.
fn limits_on_all_days(edit outlook: Outlook, request: Request, best: Outing?) -> List<Obstacle> {
  proved require outlook.dates == request.possible_dates()
  proved require offers.is_best_fit(best, outlook.ledger, request)
  claim every obstacle in result {
    offers.is_real_limit(obstacle, best, outlook.ledger, request)
  }

  claim offers.has_none_to_spare(result, best, request)
  claim offers.has_no_echoes(result)
  claim every other: Outing {
    if rules.would_rather(other, best, request) {
      any obstacle in result { obstacle.rules_out(other) }
    }
  }

  better = all_gains(request, best)
  var found = List<Finding>()
  for at, gain in better {
    invariant every each in found {
      is_among(each.outing, better) and each.obstacle.date() is not none
    }

    invariant every done in better[..at] { covers(found, done) }

    if not rule_out(edit outlook, gain, edit found) {
      panic("nothing better than the best fit fits")
    }
  }

  found.sort_by(finding => finding.obstacle.date() else panic("the outlook names a date"))
  dated = without_spares(found, better)

  // A limit with no date rules out more than those that it stands for, so others may be to spare.
  merged = without_echoes(dated)
  needed = if merged == dated { dated } else { without_spares(merged, better) }
  prove are_true(needed, outlook.ledger, request.outing)
  proof needed_are_not_spare(needed, better, best, request)
  needed.map(finding => finding.obstacle)
}

// The latest first day is at the front, since the outlook names the earliest clash, and the
// earliest of the fullest windows. Those tend to stop earlier first days too.
fn all_gains(request: Request, best: Outing?) -> List<Gain> {
  proved require if best is some(outing) { rules.is_usable(outing, request) }
  claim every gain in result { gain.improves_on(best, request) }
  claim every other: Outing {
    if rules.would_rather(other, best, request) {
      any gain in result { gain.has(other) }
    }
  }

  starts = request.start_days()
  var better = List<Gain>()
  for first in reverse starts.first..starts.last + 1 {
    invariant every other: Outing {
      if rules.would_rather(other, best, request) and other.dates.first >= first {
        any gain in better { gain.has(other) }
      }
    }

    better.append(gains(request, best, first))
  }

  better
}
