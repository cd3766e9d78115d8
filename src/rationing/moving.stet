// Finds the best that one machine can bear from any first day that a request allows, and says why
// there's nothing better.
import time { DayNumber }
import ./gain { Gain, gains, rules_out_all_between }
import ./ledger { Ledger, Obstacle }
import ./outing { Outing }
import ./request { Request }
import ./rules
import ./shortening

// Returns the outing with the most turns a day that fits, then the most days, then the nearest
// first day, and then the earlier. Returns none if nothing fits that the requester could use.
pub fn best_fit(ledger: Ledger, request: Request) -> Outing? {
  claim shortening.is_best_fit(result, ledger, request)

  // Nobody is moved for nothing: what fits as asked is given, and any nearer day would give less.
  claim if ledger.fits(request.outing) { result == request.outing }
  claim every other: Outing {
    if result is some(given)
        and rules.is_usable(other, request)
        and ledger.fits(other)
        and rules.days_moved(other, request) < rules.days_moved(given, request) {
      other.turns_per_day < given.turns_per_day
        or (other.turns_per_day == given.turns_per_day and rules.days(other) < rules.days(given))
    }
  }

  asked = request.outing.dates.first
  var best = shortening.best_from(ledger, request, asked), known = List<Finding>()

  // Each day is often a little better than its neighbor, and each that's better takes a search. So
  // this goes from long strides to short ones, and then few days improve on those before them.
  starts = request.start_days().each_day().sorted_by(day => -(day - asked).trailing_zeros())
  prove every day: DayNumber { starts.has(day) == rules.may_begin(day, request) }
  for at, first in starts {
    invariant if best is some(outing) { rules.is_usable(outing, request) and ledger.fits(outing) }
    invariant every other: Outing {
      if rules.would_rather(other, best, request) and ledger.fits(other) {
        other.dates.first != asked and not starts[..at].has(other.dates.first)
      }
    }

    if first != asked and can_improve(ledger, request, best, first, edit known) {
      best = shortening.best_from(ledger, request, first)
    }
  }

  best
}

// Says why `best`, which `best_fit` returned, is no better than it is.
pub fn limits(ledger: Ledger, request: Request, best: Outing?) -> List<Obstacle> {
  proved require shortening.is_best_fit(best, ledger, request)
  claim result.is_empty() == (best == request.outing)
  claim every obstacle in result { shortening.is_real_limit(obstacle, best, ledger, request) }
  claim every other: Outing {
    if rules.would_rather(other, best, request) {
      any obstacle in result { obstacle.rules_out(other) }
    }
  }

  claim shortening.has_no_repeats(result)
  claim if request.can_move() { has_none_to_spare(result, best, request) }

  if request.can_move() {
    limits_on_all_days(ledger, request, best)
  } else {
    shortening.limits(ledger, request, best)
  }
}

// Without any one of the obstacles, something that's better than `best` would be left unexplained.
pub spec fn has_none_to_spare(obstacles: [Obstacle], best: Outing?, request: Request) -> Bool {
  every at in 0..obstacles.size {
    any other: Outing {
      rules.would_rather(other, best, request)
        and every i, obstacle in obstacles { obstacle.rules_out(other) == (i == at) }
    }
  }
}

// NOTES.md says how this chooses, where several sets would do.
fn limits_on_all_days(ledger: Ledger, request: Request, best: Outing?) -> List<Obstacle> {
  proved require shortening.is_best_fit(best, ledger, request)
  claim every obstacle in result { ledger.is_true(obstacle, request.outing) }
  claim has_none_to_spare(result, best, request)
  claim every other: Outing {
    if rules.would_rather(other, best, request) {
      any obstacle in result { obstacle.rules_out(other) }
    }
  }

  better = all_gains(request, best)
  var found = List<Finding>()
  for at, gain in better {
    invariant are_true(found, ledger, request.outing)
    invariant every each in found { is_among(each.outing, better) }
    invariant every done in better[..at] { covers(found, done) }

    if not rule_out(ledger, gain, edit found) { panic("nothing better than the best fit fits") }
  }

  found.sort_by(finding => finding.obstacle.date() else panic("the ledger names a date"))
  dated = without_spares(found, better)

  // A limit with no date rules out more than those that it stands for, so others may be to spare.
  merged = without_echoes(dated)
  needed = if merged.size < dated.size { without_spares(merged, better) } else { dated }
  proof needed_are_not_spare(needed, better, best, request)
  needed.map(finding => finding.obstacle)
}

// The latest first day is at the front, since the ledger names the earliest clash or window, and
// that tends to stop earlier first days too.
fn all_gains(request: Request, best: Outing?) -> List<Gain> {
  proved require if best is some(outing) { rules.is_usable(outing, request) }
  claim every gain in result { gain.improves_on(best, request) }
  claim every other: Outing {
    if rules.would_rather(other, best, request) {
      any gain in result { gain.has(other) }
    }
  }

  starts = request.start_days()
  var better = List<Gain>()
  for first in reverse starts.first..starts.last + 1 {
    invariant every other: Outing {
      if rules.would_rather(other, best, request) and other.dates.first >= first {
        any gain in better { gain.has(other) }
      }
    }

    better.append(gains(request, best, first))
  }

  better
}

// An obstacle, and the outing that the ledger gave it for.
data Finding { obstacle: Obstacle, outing: Outing }

spec fn are_true(findings: [Finding], ledger: Ledger, outing: Outing) -> Bool {
  every each in findings { ledger.is_true(each.obstacle, outing) }
}

spec fn explains(findings: [Finding], outing: Outing) -> Bool {
  any each in findings { each.obstacle.rules_out(outing) }
}

spec fn covers(findings: [Finding], gain: Gain) -> Bool {
  every other: Outing {
    if gain.has(other) { explains(findings, other) }
  }
}

spec fn is_among(outing: Outing, better: [Gain]) -> Bool {
  any gain in better { gain.has_with_fewest_turns(outing) }
}

// Whether something better than `best` fits from `first`.
fn can_improve(
  ledger: Ledger,
  request: Request,
  best: Outing?,
  first: DayNumber,
  edit known: List<Finding>,
) -> Bool {
  proved require rules.may_begin(first, request), are_true(known, ledger, request.outing)
  proved require if best is some(outing) { rules.is_usable(outing, request) }
  claim are_true(known, ledger, request.outing)
  claim result == any other: Outing {
    other.dates.first == first and rules.would_rather(other, best, request) and ledger.fits(other)
  }

  better = gains(request, best, first)
  for at, gain in better {
    invariant are_true(known, ledger, request.outing)
    invariant every done in better[..at] {
      every other: Outing {
        if done.has(other) { not ledger.fits(other) }
      }
    }

    if not rule_out(ledger, gain, edit known) { return true }
  }

  false
}

// Adds to what's known until that rules out all of the gain, or returns false if some of it fits.
// One obstacle tends to stop many first days, and is far quicker to ask than the ledger.
fn rule_out(ledger: Ledger, gain: Gain, edit known: List<Finding>) -> Bool {
  claim every each in old known { known.has(each) }
  claim every each in known {
    (old known).has(each)
      or (ledger.is_true(each.obstacle, gain.shortest) and gain.has_with_fewest_turns(each.outing))
  }

  claim if result {
    covers(known, gain)
  } else {
    any other: Outing { gain.has_with_fewest_turns(other) and ledger.fits(other) }
  }

  var next = shortest_unexplained(known, gain)
  while next is some(outing) {
    invariant is_shortest_unexplained(next, known, gain)

    decreases if next is some(left) { gain.last_end + 1 - left.dates.last } else { 0 }

    obstacle = ledger.obstacle(outing) else return false
    known.push(Finding { obstacle, outing })
    next = shortest_unexplained(known, gain)
  }

  true
}

spec fn is_shortest_unexplained(next: Outing?, findings: [Finding], gain: Gain) -> Bool {
  outing = next else return covers(findings, gain)
  gain.has_with_fewest_turns(outing) and not explains(findings, outing) and every other: Outing {
    if gain.has(other) and other.dates.last < outing.dates.last { explains(findings, other) }
  }
}

// Returns the gain's shortest outing that none of the findings rules out.
fn shortest_unexplained(findings: [Finding], gain: Gain) -> Outing? {
  claim is_shortest_unexplained(result, findings, gain)

  var outing = gain.shortest
  while findings.last_where(each => each.obstacle.blocks(outing)) is some(finding) {
    invariant gain.has_with_fewest_turns(outing)
    invariant every other: Outing {
      if gain.has(other) and other.dates.last < outing.dates.last { explains(findings, other) }
    }

    decreases gain.last_end - outing.dates.last

    if finding.obstacle.blocks(gain.ending_on(gain.last_end)) {
      proof rules_out_all_between(finding.obstacle, gain, outing.dates.last, gain.last_end)
      return none
    }

    // The longest gets past it, so it's a window of travel, which the way back has to come after.
    window_end = match finding.obstacle.cause {
      :rest(_) => panic("a longer outing clashes too")
      :allowance(short) => short.window_end
      :any_window(allowance) => outing.dates.first + allowance.window_days - 1
    }

    proof rules_out_all_between(finding.obstacle, gain, outing.dates.last, window_end)
    outing = gain.ending_on(window_end + 1)
  }

  outing
}

// Where several findings differ only in their dates, the first loses its date and stands for all.
fn without_echoes(findings: [Finding]) -> List<Finding> {
  var kept = List<Finding>()
  for at, finding in findings {
    obstacle = finding.obstacle
    if obstacle.unused_allowance() is some(allowance) {
      if kept.any(each => obstacle.echoes(each.obstacle)) { continue }
      if findings[at + 1..].any(each => obstacle.echoes(each.obstacle)) {
        undated = Obstacle { part: obstacle.part, cause: :any_window(allowance) }
        kept.push(Finding { obstacle: undated, outing: finding.outing })
        continue
      }
    }

    kept.push(finding)
  }

  kept
}

// Something in the gains is ruled out by this finding alone.
spec fn is_needed(at: Int, findings: [Finding], better: [Gain]) -> Bool {
  any outing: Outing {
    is_among(outing, better)
      and every i, each in findings { each.obstacle.rules_out(outing) == (i == at) }
  }
}

// Drops each finding in turn, if those that remain rule out all of the gains without it.
fn without_spares(take findings: List<Finding>, better: [Gain]) -> List<Finding> {
  proved require every each in findings { is_among(each.outing, better) }
  proved require every gain in better { covers(findings, gain) }
  claim every each in result { (old findings).has(each) }
  claim every gain in better { covers(result, gain) }
  claim every i in 0..result.size { is_needed(i, result, better) }

  var at = 0
  while at < findings.size {
    invariant every each in findings { (old findings).has(each) }
    invariant every i in 0..at { is_needed(i, findings, better) }
    decreases findings.size - at

    spec before = findings
    finding = findings.remove(at)
    if not is_spare(finding, findings, better) {
      proof gap_shows_need(at, before, better)
      findings.insert(at, finding)
      prove findings == before
      at += 1
    }
  }

  findings
}

fn is_spare(finding: Finding, others: [Finding], better: [Gain]) -> Bool {
  proved require is_among(finding.outing, better)
  claim if result {
    every gain in better { covers(others, gain) }
  } else {
    any outing: Outing { is_among(outing, better) and not explains(others, outing) }
  }

  // Most are still needed for the outing that they were found for, which is quick to see.
  others.any(other => other.obstacle.blocks(finding.outing))
    and better.all(gain => shortest_unexplained(others, gain) is none)
}

// What the rest leave unexplained is ruled out by the one that was taken away.
proof fn gap_shows_need(at: Int, findings: [Finding], better: [Gain]) {
  require 0 <= at < findings.size, every gain in better { covers(findings, gain) }
  require any outing: Outing {
    is_among(outing, better) and not explains(findings.without(at), outing)
  }

  claim is_needed(at, findings, better)
}

proof fn needed_are_not_spare(
  findings: [Finding],
  better: [Gain],
  best: Outing?,
  request: Request,
) {
  require every gain in better { gain.improves_on(best, request) }
  require every at in 0..findings.size { is_needed(at, findings, better) }
  claim has_none_to_spare(findings.map(finding => finding.obstacle), best, request)
}
