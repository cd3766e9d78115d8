// Finds the best that one machine can bear from any first day that a request allows, and says why
// there's nothing better.
import time { DayNumber }
import ./gain { Gain, gains, rules_out_all_between }
import ./ledger { Ledger, Obstacle }
import ./outing { Outing }
import ./request { Request }
import ./rules
import ./shortening

// Returns the outing with the most turns a day that fits, then the most days, then the nearest
// first day, and then the earlier. Returns none if nothing fits that the requester could use.
pub fn best_fit(ledger: Ledger, request: Request) -> Outing? {
  claim shortening.is_best_fit(result, ledger, request)

  asked = request.outing.dates.first
  var best = shortening.best_from(ledger, request, asked), known = List<Finding>()

  // Each day is often a little better than its neighbor, and each that's better takes a search. So
  // this goes from long strides to short ones, and then few days improve on those before them.
  for first in request.start_days().each_day().sorted_by(day => -(day - asked).trailing_zeros()) {
    if first != asked and can_improve(ledger, request, best, first, edit known) {
      best = shortening.best_from(ledger, request, first)
    }
  }

  best
}

// Says why `best`, which `best_fit` returned, is no better than it is. NOTES.md has the rule.
pub fn limits(ledger: Ledger, request: Request, best: Outing?) -> List<Obstacle> {
  proved require shortening.is_best_fit(best, ledger, request)
  claim result.is_empty() == (best == request.outing)
  claim every obstacle in result { shortening.is_real_limit(obstacle, best, ledger, request) }
  claim every other: Outing {
    if rules.would_rather(other, best, request) {
      any obstacle in result { obstacle.rules_out(other) }
    }
  }

  if not request.can_move() { return shortening.limits(ledger, request, best) }

  // The ledger names the earliest clash or window, which tends to stop earlier first days too.
  better = request.start_days().each_day().reversed().flat_map(first => gains(request, best, first))
  var found = List<Finding>()
  for gain in better {
    if not rule_out(ledger, gain, edit found) { panic("nothing better than the best fit fits") }
  }

  found.sort_by(finding => finding.obstacle.date())
  without_spares(found, better).map(finding => finding.obstacle)
}

// An obstacle, and the outing that the ledger gave it for.
data Finding { obstacle: Obstacle, outing: Outing }

fn can_improve(
  ledger: Ledger,
  request: Request,
  best: Outing?,
  first: DayNumber,
  edit known: List<Finding>,
) -> Bool {
  for gain in gains(request, best, first) {
    if not rule_out(ledger, gain, edit known) { return true }
  }

  false
}

// Adds to what's known until that rules out all of the gain, or returns false if some of it fits.
// One obstacle tends to stop many first days, and is far quicker to ask than the ledger.
fn rule_out(ledger: Ledger, gain: Gain, edit known: List<Finding>) -> Bool {
  while shortest_unexplained(known, gain) is some(outing) {
    obstacle = ledger.obstacle(outing) else return false
    known.push(Finding { obstacle, outing })
  }

  true
}

// Returns the gain's shortest outing that none of the findings rules out.
fn shortest_unexplained(findings: [Finding], gain: Gain) -> Outing? {
  var outing = gain.shortest
  while findings.last_where(each => each.obstacle.blocks(outing)) is some(finding) {
    if finding.obstacle.blocks(gain.ending_on(gain.last_end)) { return none }

    // The longest gets past it, so it's a window of travel, which the way back has to come after.
    :allowance(short) = finding.obstacle.cause else panic("a longer outing clashes too")
    outing = gain.ending_on(short.window_end + 1)
  }

  outing
}

// Drops each finding in turn, if those that remain rule out all of the gains without it.
fn without_spares(take findings: List<Finding>, better: [Gain]) -> List<Finding> {
  var at = 0
  while at < findings.size {
    finding = findings.remove(at)

    // Most are still needed for the outing that they were found for, which is quick to see.
    is_spare = findings.any(other => other.obstacle.blocks(finding.outing))
      and better.all(gain => shortest_unexplained(findings, gain) is none)
    if not is_spare {
      findings.insert(at, finding)
      at += 1
    }
  }

  findings
}
