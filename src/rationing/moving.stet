// Finds the best that one machine can bear from any first day that a request allows, and says why
// there's nothing better.
import time { DayNumber }
import ./finding { Finding, are_true, coverage, covers, covers_from, explains_from, rule_out }
import ./gain { Gain, gains }
import ./ledger { Obstacle, true_obstacle_stops }
import ./offers
import ./outing { Outing }
import ./outlook { Outlook }
import ./request { Request }
import ./rules
import ./shortening

// Returns the outing with the most turns a day that fits, then the most days, then the nearest
// first day, and then the earlier. Returns none if nothing fits that the requester could use.
pub fn best_fit(edit outlook: Outlook, request: Request) -> Outing? {
  proved require outlook.dates == request.possible_dates()
  claim offers.is_best_fit(result, outlook.ledger, request)

  // Nobody is moved for nothing: what fits as asked is given, and any nearer day would give less.
  claim if outlook.ledger.fits(request.outing) { result == request.outing }
  claim every other: Outing {
    if result is some(given)
        and rules.is_usable(other, request)
        and outlook.ledger.fits(other)
        and rules.days_moved(other, request) < rules.days_moved(given, request) {
      other.turns_per_day < given.turns_per_day
        or (other.turns_per_day == given.turns_per_day and rules.days(other) < rules.days(given))
    }
  }

  asked = request.outing.dates.first
  var best = shortening.best_from(edit outlook, request, asked), known = List<Finding>()

  // Each day is often a little better than its neighbor, and each that's better takes a search. So
  // this goes from long strides to short ones, and then few days improve on those before them.
  starts = request.start_days().each_day().sorted_by(day => -(day - asked).trailing_zeros())
  prove every day: DayNumber { starts.has(day) == rules.may_begin(day, request) }
  for at, first in starts {
    invariant if best is some(outing) {
      rules.is_usable(outing, request) and outlook.ledger.fits(outing)
    }

    invariant every other: Outing {
      if rules.would_rather(other, best, request) and outlook.ledger.fits(other) {
        other.dates.first != asked and not starts[..at].has(other.dates.first)
      }
    }

    if first != asked and can_improve(edit outlook, request, best, first, edit known) {
      best = shortening.best_from(edit outlook, request, first)
    }
  }

  best
}

// Says why `best`, which `best_fit` returned, is no better than it is.
pub fn limits(edit outlook: Outlook, request: Request, best: Outing?) -> List<Obstacle> {
  proved require outlook.dates == request.possible_dates()
  proved require offers.is_best_fit(best, outlook.ledger, request)
  claim result.is_empty() == (best == request.outing)
  claim every obstacle in result {
    offers.is_real_limit(obstacle, best, outlook.ledger, request)
  }

  claim every other: Outing {
    if rules.would_rather(other, best, request) {
      any obstacle in result { obstacle.rules_out(other) }
    }
  }

  claim offers.has_no_repeats(result)
  claim if request.can_move() { offers.has_none_to_spare(result, best, request) }
  claim if request.can_move() { offers.has_no_echoes(result) }

  if request.can_move() {
    limits_on_all_days(edit outlook, request, best)
  } else {
    shortening.limits(edit outlook, request, best)
  }
}

// NOTES.md says how this chooses, where several sets would do.
fn limits_on_all_days(edit outlook: Outlook, request: Request, best: Outing?) -> List<Obstacle> {
  proved require outlook.dates == request.possible_dates()
  proved require offers.is_best_fit(best, outlook.ledger, request)
  claim every obstacle in result {
    offers.is_real_limit(obstacle, best, outlook.ledger, request)
  }

  claim offers.has_none_to_spare(result, best, request)
  claim offers.has_no_echoes(result)
  claim every other: Outing {
    if rules.would_rather(other, best, request) {
      any obstacle in result { obstacle.rules_out(other) }
    }
  }

  better = all_gains(request, best)
  var found = List<Finding>()
  for at, gain in better {
    invariant every each in found {
      is_among(each.outing, better) and each.obstacle.date() is not none
    }

    invariant every done in better[..at] { covers(found, done) }

    if not rule_out(edit outlook, gain, edit found) {
      panic("nothing better than the best fit fits")
    }
  }

  found.sort_by(finding => finding.obstacle.date() else panic("the ledger names a date"))
  dated = without_spares(found, better)

  // A limit with no date rules out more than those that it stands for, so others may be to spare.
  merged = without_echoes(dated)
  needed = if merged == dated { dated } else { without_spares(merged, better) }
  prove are_true(needed, outlook.ledger, request.outing)
  proof needed_are_not_spare(needed, better, best, request)
  needed.map(finding => finding.obstacle)
}

// The latest first day is at the front, since the ledger names the earliest clash, and the earliest
// of the fullest windows. Those tend to stop earlier first days too.
fn all_gains(request: Request, best: Outing?) -> List<Gain> {
  proved require if best is some(outing) { rules.is_usable(outing, request) }
  claim every gain in result { gain.improves_on(best, request) }
  claim every other: Outing {
    if rules.would_rather(other, best, request) {
      any gain in result { gain.has(other) }
    }
  }

  starts = request.start_days()
  var better = List<Gain>()
  for first in reverse starts.first..starts.last + 1 {
    invariant every other: Outing {
      if rules.would_rather(other, best, request) and other.dates.first >= first {
        any gain in better { gain.has(other) }
      }
    }

    better.append(gains(request, best, first))
  }

  better
}

spec fn are_covered_from(positions: [Int], findings: [Finding], better: [Gain]) -> Bool {
  positions.size == better.size
    and every i, gain in better { covers_from(positions[i], findings, gain) }
}

spec fn is_among(outing: Outing, better: [Gain]) -> Bool {
  any gain in better { gain.has_with_fewest_turns(outing) }
}

// Whether something better than `best` fits from `first`.
fn can_improve(
  edit outlook: Outlook,
  request: Request,
  best: Outing?,
  first: DayNumber,
  edit known: List<Finding>,
) -> Bool {
  proved require outlook.dates == request.possible_dates()
  proved require rules.may_begin(first, request), are_true(known, outlook.ledger, request.outing)
  proved require if best is some(outing) { rules.is_usable(outing, request) }
  claim are_true(known, outlook.ledger, request.outing)
  claim result == any other: Outing {
    other.dates.first == first
      and rules.would_rather(other, best, request)
      and outlook.ledger.fits(other)
  }

  better = gains(request, best, first)
  for at, gain in better {
    invariant are_true(known, outlook.ledger, request.outing)
    invariant every done in better[..at] {
      every other: Outing {
        if done.has(other) { not outlook.ledger.fits(other) }
      }
    }

    if not rule_out(edit outlook, gain, edit known) { return true }
    prove every each in known {
      every other: Outing {
        if gain.has(other) and each.obstacle.rules_out(other) { not outlook.ledger.fits(other) }
      }
    } by {
      true_obstacle_stops(outlook.ledger, each.obstacle, other)
    }
  }

  false
}

// It's the other obstacle, or that without its date.
spec fn stands_for(obstacle: Obstacle, other: Obstacle) -> Bool {
  obstacle == other or (obstacle.cause is :any_window(_) and obstacle.is_echo_of(other))
}

// Where several findings differ only in their dates, the first loses its date and stands for all.
fn without_echoes(findings: [Finding]) -> List<Finding> {
  claim every each in result {
    any source in findings {
      each.outing == source.outing and stands_for(each.obstacle, source.obstacle)
    }
  }

  claim every source in findings {
    any each in result { stands_for(each.obstacle, source.obstacle) }
  }

  claim every a in result {
    every b in result {
      a.obstacle == b.obstacle or not a.obstacle.is_echo_of(b.obstacle)
    }
  }

  var kept = List<Finding>()
  for at, finding in findings {
    invariant every each in kept {
      every later in findings[at..] {
        if each.obstacle.is_echo_of(later.obstacle) { stands_for(each.obstacle, later.obstacle) }
      }
    }

    obstacle = finding.obstacle
    if obstacle.unused_allowance() is some(allowance) {
      if kept.any(each => obstacle.echoes(each.obstacle)) { continue }
      if findings[at + 1..].any(each => obstacle.echoes(each.obstacle)) {
        undated = Obstacle { part: obstacle.part, cause: :any_window(allowance) }
        kept.push(Finding { obstacle: undated, outing: finding.outing })
        continue
      }
    }

    kept.push(finding)
  }

  kept
}

// Of the findings from `from` on, only the one at `at` rules out something in the gains.
spec fn is_needed(at: Int, from: Int, findings: [Finding], better: [Gain]) -> Bool {
  any outing: Outing {
    is_among(outing, better)
      and every i, each in findings { i < from or each.obstacle.rules_out(outing) == (i == at) }
  }
}

// Drops each finding in turn, if those that remain rule out all of the gains without it.
fn without_spares(take findings: List<Finding>, better: [Gain]) -> List<Finding> {
  proved require every each in findings { is_among(each.outing, better) }
  proved require every gain in better { covers(findings, gain) }
  claim every each in result { (old findings).has(each) }
  claim every gain in better { covers(result, gain) }
  claim every i in 0..result.size { is_needed(i, 0, result, better) }

  // This is a queue: `findings[at..]` remain, and each that's needed goes to the back.
  count = findings.size
  var covered_from = List.filled(better.size, 0)
  for at in 0..count {
    invariant every each in findings { (old findings).has(each) }
    invariant every gain in better { covers_from(at, findings, gain) }
    invariant are_covered_from(covered_from, findings, better)
    invariant every i in count..findings.size { is_needed(i, at, findings, better) }

    if not is_spare(at, findings, better, edit covered_from) {
      proof gap_shows_need(at, findings, better)
      findings.push(findings[at])
    }
  }

  prove every i in 0..findings.size - count { is_needed(i, 0, findings[count..], better) } by {
    need_is_kept(i, count, findings, better)
  }

  findings.split_off(count)
}

// Whether the findings after this one rule out all of the gains. Each gain is known to be ruled out
// from its position in `covered_from` on, which saves going through them all for every finding.
fn is_spare(at: Size, findings: [Finding], better: [Gain], edit covered_from: [Int]) -> Bool {
  proved require at < findings.size, is_among(findings[at].outing, better)
  proved require are_covered_from(covered_from, findings, better)
  claim are_covered_from(covered_from, findings, better)
  claim if result {
    every gain in better { covers_from(at + 1, findings, gain) }
  } else {
    any outing: Outing {
      is_among(outing, better) and not explains_from(at + 1, findings, outing)
    }
  }

  // Most are still needed for the outing that they were found for, which is quick to see.
  others = findings[at + 1..]
  if not others.any(other => other.obstacle.blocks(findings[at].outing)) { return false }

  for i, gain in better {
    invariant every done in 0..i { covered_from[done] > at }

    if covered_from[i] > at { continue }
    :all_from(from) = coverage(others, gain) else return false
    covered_from[i] = at + 1 + from
  }

  true
}

// What the rest leave unexplained is ruled out by the one that was taken away.
proof fn gap_shows_need(at: Int, findings: [Finding], better: [Gain]) {
  require 0 <= at < findings.size, every gain in better { covers_from(at, findings, gain) }
  require any outing: Outing {
    is_among(outing, better) and not explains_from(at + 1, findings, outing)
  }

  claim is_needed(at, at, findings, better)
}

proof fn need_is_kept(at: Int, from: Int, findings: [Finding], better: [Gain]) {
  require 0 <= from <= findings.size, is_needed(from + at, from, findings, better)
  claim is_needed(at, 0, findings[from..], better)
}

proof fn needed_are_not_spare(
  findings: [Finding],
  better: [Gain],
  best: Outing?,
  request: Request,
) {
  require every gain in better { gain.improves_on(best, request) }
  require every at in 0..findings.size { is_needed(at, 0, findings, better) }
  claim offers.has_none_to_spare(findings.map(finding => finding.obstacle), best, request)
}
