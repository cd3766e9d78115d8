// Says why one machine can give nothing better than its best fit, by choosing the obstacles to name
// as its limits. NOTES.md says which are chosen, where several sets would do.
import ./finding { Finding, are_true, coverage, covers, covers_from, explains_from, rule_out }
import ./gain { Gain, gains, rules_out_all_between }
import ./obstacle { Obstacle }
import ./offers
import ./outing { Outing }
import ./outlook { Outlook }
import ./request { Request }
import ./rules

part explaining/one_day, explaining/all_days, explaining/spares, explaining/echoes

// Says why `best`, which `moving.best_fit` returned, is no better than it is.
pub fn limits(edit outlook: Outlook, request: Request, best: Outing?) -> List<Obstacle> {
  proved require outlook.dates == request.possible_dates()
  proved require offers.is_best_fit(best, outlook.ledger, request)
  claim result.is_empty() == (best == request.outing)
  claim every obstacle in result {
    offers.is_real_limit(obstacle, best, outlook.ledger, request)
  }

  claim every other: Outing {
    if rules.would_rather(other, best, request) {
      any obstacle in result { obstacle.rules_out(other) }
    }
  }

  claim offers.has_no_repeats(result)
  claim if request.can_move() { offers.has_none_to_spare(result, best, request) }
  claim if request.can_move() { offers.has_no_echoes(result) }

  if request.can_move() {
    limits_on_all_days(edit outlook, request, best)
  } else {
    limits_on_one_day(edit outlook, request, best)
  }
}
