// Drops the limits that are to spare, because the others rule out all that's better without them.
part of explaining

// Drops each finding in turn, if those that remain rule out all of the gains without it.
fn without_spares(take findings: List<Finding>, better: [Gain]) -> List<Finding> {
  proved require every each in findings { is_among(each.outing, better) }
  proved require every gain in better { covers(findings, gain) }
  claim every each in result { (old findings).has(each) }
  claim every gain in better { covers(result, gain) }
  claim every i in 0..result.size { is_needed(i, 0, result, better) }

  // This is a queue: `findings[at..]` remain, and each that's needed goes to the back.
  count = findings.size
  var covered_from = List.filled(better.size, 0)
  for at in 0..count {
    invariant every each in findings { (old findings).has(each) }
    invariant every gain in better { covers_from(at, findings, gain) }
    invariant are_covered_from(covered_from, findings, better)
    invariant every i in count..findings.size { is_needed(i, at, findings, better) }

    if not is_spare(at, findings, better, edit covered_from) {
      proof gap_shows_need(at, findings, better)
      findings.push(findings[at])
    }
  }

  prove every i in 0..findings.size - count { is_needed(i, 0, findings[count..], better) } by {
    need_is_kept(i, count, findings, better)
  }

  findings.split_off(count)
}

// Whether the findings after this one rule out all of the gains. Each gain is known to be ruled out
// from its position in `covered_from` on, which saves going through them all for every finding.
fn is_spare(at: Size, findings: [Finding], better: [Gain], edit covered_from: [Int]) -> Bool {
  proved require at < findings.size, is_among(findings[at].outing, better)
  proved require are_covered_from(covered_from, findings, better)
  claim are_covered_from(covered_from, findings, better)
  claim if result {
    every gain in better { covers_from(at + 1, findings, gain) }
  } else {
    any outing: Outing {
      is_among(outing, better) and not explains_from(at + 1, findings, outing)
    }
  }

  // Most are still needed for the outing that they were found for, which is quick to see.
  others = findings[at + 1..]
  if not others.any(other => other.obstacle.blocks(findings[at].outing)) { return false }

  for i, gain in better {
    invariant every done in 0..i { covered_from[done] > at }

    if covered_from[i] > at { continue }
    :all_from(from) = coverage(others, gain) else return false
    covered_from[i] = at + 1 + from
  }

  true
}

spec fn is_among(outing: Outing, better: [Gain]) -> Bool {
  any gain in better { gain.has_with_fewest_turns(outing) }
}

spec fn are_covered_from(positions: [Int], findings: [Finding], better: [Gain]) -> Bool {
  positions.size == better.size
    and every i, gain in better { covers_from(positions[i], findings, gain) }
}

// Of the findings from `from` on, only the one at `at` rules out something in the gains.
spec fn is_needed(at: Int, from: Int, findings: [Finding], better: [Gain]) -> Bool {
  any outing: Outing {
    is_among(outing, better)
      and every i, each in findings { i < from or each.obstacle.rules_out(outing) == (i == at) }
  }
}

// What the rest leave unexplained is ruled out by the one that was taken away.
proof fn gap_shows_need(at: Int, findings: [Finding], better: [Gain]) {
  require 0 <= at < findings.size, every gain in better { covers_from(at, findings, gain) }
  require any outing: Outing {
    is_among(outing, better) and not explains_from(at + 1, findings, outing)
  }

  claim is_needed(at, at, findings, better)
}

proof fn need_is_kept(at: Int, from: Int, findings: [Finding], better: [Gain]) {
  require 0 <= from <= findings.size, is_needed(from + at, from, findings, better)
  claim is_needed(at, 0, findings[from..], better)
}

proof fn needed_are_not_spare(
  findings: [Finding],
  better: [Gain],
  best: Outing?,
  request: Request,
) {
  require every gain in better { gain.improves_on(best, request) }
  require every at in 0..findings.size { is_needed(at, 0, findings, better) }
  claim offers.has_none_to_spare(findings.map(finding => finding.obstacle), best, request)
}
