// Collects obstacles until they rule out a whole gain. That's how a search passes over a first day,
// and also how a limit is found for it.
import ./gain { Gain, rules_out_all_between }
import ./ledger { Ledger }
import ./obstacle { Obstacle }
import ./outing { Outing }
import ./outlook { Outlook }

// An obstacle, and an outing that it stops.
pub data Finding { obstacle: Obstacle, outing: Outing }

pub spec fn Finding.is_true(self, ledger: Ledger, asked: Outing) -> Bool {
  ledger.is_true(@obstacle, asked)
    and @obstacle.rules_out(@outing)
    and ledger.is_fullest(@obstacle, @outing)
}

pub spec fn are_true(findings: [Finding], ledger: Ledger, outing: Outing) -> Bool {
  every each in findings { each.is_true(ledger, outing) }
}

pub spec fn explains(findings: [Finding], outing: Outing) -> Bool {
  any each in findings { each.obstacle.rules_out(outing) }
}

pub spec fn covers(findings: [Finding], gain: Gain) -> Bool {
  every other: Outing {
    if gain.has(other) { explains(findings, other) }
  }
}

pub spec fn explains_from(from: Int, findings: [Finding], outing: Outing) -> Bool {
  any at, each in findings { at >= from and each.obstacle.rules_out(outing) }
}

pub spec fn covers_from(from: Int, findings: [Finding], gain: Gain) -> Bool {
  every other: Outing {
    if gain.has(other) { explains_from(from, findings, other) }
  }
}

// Adds to what's known until that rules out all of the gain, or returns false if some of it fits.
// One obstacle tends to stop many first days, and is far quicker to ask than the outlook.
pub fn rule_out(edit outlook: Outlook, gain: Gain, edit known: List<Finding>) -> Bool {
  proved require outlook.dates.first <= gain.shortest.dates.first,
    gain.last_end <= outlook.dates.last
  claim every each in old known { known.has(each) }
  claim every each in known {
    (old known).has(each)
      or (each.is_true(outlook.ledger, gain.shortest)
        and each.obstacle.date() is not none
        and gain.has_with_fewest_turns(each.outing))
  }

  claim if result {
    covers(known, gain)
  } else {
    any other: Outing {
      gain.has_with_fewest_turns(other) and outlook.ledger.fits(other)
    }
  }

  var next = coverage(known, gain)
  while next is :gap(outing) {
    invariant is_coverage(next, known, gain)

    decreases if next is :gap(left) { gain.last_end + 1 - left.dates.last } else { 0 }

    obstacle = outlook.obstacle(outing) else return false
    known.push(Finding { obstacle, outing })
    next = coverage(known, gain)
  }

  true
}

// Either the findings from some position on rule out all of a gain, or there's a shortest outing of
// it that none rules out.
pub type Coverage = all_from(Size) | gap(Outing)

pub spec fn is_coverage(answer: Coverage, findings: [Finding], gain: Gain) -> Bool {
  match answer {
    :all_from(from) => covers_from(from, findings, gain)
    :gap(outing) => gain.has_with_fewest_turns(outing)
      and not explains(findings, outing)
      and every other: Outing {
        if gain.has(other) and other.dates.last < outing.dates.last { explains(findings, other) }
      }
  }
}

pub fn coverage(findings: [Finding], gain: Gain) -> Coverage {
  claim is_coverage(result, findings, gain)

  var outing = gain.shortest, from = findings.size
  while findings.find_last_where(each => each.obstacle.blocks(outing)) is some(at) {
    invariant gain.has_with_fewest_turns(outing)
    invariant every other: Outing {
      if gain.has(other) and other.dates.last < outing.dates.last {
        explains_from(from, findings, other)
      }
    }

    decreases gain.last_end - outing.dates.last

    finding = findings[at]
    from = min(from, at)
    if finding.obstacle.blocks(gain.ending_on(gain.last_end)) {
      proof rules_out_all_between(finding.obstacle, gain, outing.dates.last, gain.last_end)
      return :all_from(from)
    }

    // The longest gets past it, so it's a window of travel, which the way back has to come after.
    window_end = match finding.obstacle.cause {
      :rest(_) => panic("a longer outing clashes too")
      :allowance(short) => short.window_end
      :any_window(allowance) => outing.dates.first + allowance.window_days - 1
    }

    proof rules_out_all_between(finding.obstacle, gain, outing.dates.last, window_end)
    outing = gain.ending_on(window_end + 1)
  }

  :gap(outing)
}
