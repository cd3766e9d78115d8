// Tests whether one machine can bear an outing. A request may try thousands of outings within a few
// months, so what's tallied for one is kept for the next.
import time { DayNumber }
import ./ledger { Ledger }
import ./machine { Allowance, Part, WindowDays }
import ./obstacle { Clash, Obstacle, Shortfall }
import ./outing { Measure, Outing }
import ./rules
import ./span { Span, last_day_of_calendar }
import ./windows { Windows }

// What a ledger means for any outing that's within `dates`.
pub type Outlook {
  pub readonly ledger: read Ledger,
  pub readonly dates: Span,
  in_window_reach: List<Outing>,  // All that can share a window with `dates`, and maybe more.
  in_rest_reach: List<Outing>,    // All that are within the longest rest of `dates`.
  longest_rest: Int,
  tallied: Map<Meter, Windows> = Map(),
}
  claim every part in @ledger.machine.parts {
    every allowance in part.allowances {
      every end in @dates.first..@dates.last + allowance.window_days {
        rules.window_use(@in_window_reach, part, allowance, end)
          == rules.window_use(@ledger.machine.booked + @ledger.granted, part, allowance, end)
      }
    }
  }
  claim every part in @ledger.machine.parts {
    part.rest_days <= @longest_rest and every other in @ledger.machine.booked + @ledger.granted {
      if other.dates.days_apart(@dates) < part.rest_days { @in_rest_reach.has(other) }
    }
  }
  claim every other in @in_rest_reach { (@ledger.machine.booked + @ledger.granted).has(other) }
  // Nothing that's kept is out of date.
  claim every meter, windows in @tallied { is_tally(windows, meter, @in_window_reach, @dates) }

// Other outings use the same of any two allowances that agree in these.
data Meter { is_paper: Bool, measure: Measure, days: WindowDays }

spec fn is_tally(windows: Windows, meter: Meter, others: [Outing], dates: Span) -> Bool {
  windows.measure == meter.measure
    and windows.days == meter.days
    and windows.ends.first == dates.first
    and windows.ends.last == min(dates.last + meter.days - 1, last_day_of_calendar)
    and every part: Part {
      every end in windows.ends.first..=windows.ends.last {
        if part.is_paper == meter.is_paper {
          windows.used(end)
            == rules.total_wear(others, part, meter.measure, end - meter.days + 1, end)
        }
      }
    }
}

pub fn Outlook.new(ledger: Ledger, dates: Span) -> Outlook {
  claim result.ledger == ledger and result.dates == dates

  in_reach = outings_in_reach(ledger, dates)
  longest_rest = ledger.machine.longest_rest()
  in_rest_reach = in_reach.filter(other => other.dates.days_apart(dates) < longest_rest)
  Outlook { ledger, dates, in_window_reach: in_reach, in_rest_reach, longest_rest }
}

// Returns the first part that can't bear the outing, or none if they all can.
pub fn Outlook.obstacle(edit self, outing: Outing) -> Obstacle? {
  proved require @dates.first <= outing.dates.first, outing.dates.last <= @dates.last
  claim (result is none) == @ledger.fits(outing)
  claim if result is some(found) { @ledger.is_true(found, outing) and found.rules_out(outing) }
  claim if result is some(found) {
    found.date() is not none and @ledger.is_fullest(found, outing)
  }

  may_clash = @in_rest_reach.filter(other => other.dates.days_apart(outing.dates) < @longest_rest)
  spec others = @ledger.machine.booked + @ledger.granted
  for at, part in @ledger.machine.parts {
    invariant every done in @ledger.machine.parts[..at] { rules.can_bear(done, outing, others) }

    if not part.goes_with(outing.takes) { continue }
    if clash(may_clash, part, outing) is some(found) {
      return Obstacle { part: part.name, cause: :rest(found) }
    }

    for allowance in part.allowances {
      if @shortfall(part, allowance, outing) is some(found) {
        return Obstacle { part: part.name, cause: :allowance(found) }
      }
    }
  }

  none
}

// All the outings that a rest or a window can reach from these dates, and seldom any others.
fn outings_in_reach(ledger: Ledger, dates: Span) -> List<Outing> {
  reach = ledger.machine.longest_period()
  var outings = ledger.machine.booked + ledger.granted

  // Trimming is wasted if a window covers the whole history, and the list's ends are a good guide.
  ends = [outings.first()?.dates, ledger.machine.booked.last()?.dates]
  if ends.any(end => end is some(other) and other.days_apart(dates) >= reach) {
    outings.retain(other => other.dates.days_apart(dates) < reach)
  }

  outings
}

fn clash(others: [Outing], part: Part, outing: Outing) -> Clash? {
  // No clash begins earlier, so this one rules out every shorter outing that any of them does.
  claim every other in others {
    if part.goes_with(other.takes) and other.dates.days_apart(outing.dates) < part.rest_days {
      result is some(found) and found.other.first <= other.dates.first
    }
  }

  clashing = others.filter(
    other => part.goes_with(other.takes) and other.dates.days_apart(outing.dates) < part.rest_days
  )
  found = try clashing.min_by(other => (other.dates.first, other.dates.last))
  Clash { other: found.dates, rest_days: part.rest_days }
}

// Of the allowance's windows that the outing would overdraw, finds the one in which other outings
// use the most, and the earliest of those.
fn Outlook.shortfall(edit self, part: Part, allowance: Allowance, outing: Outing) -> Shortfall? {
  spec others = (old self).ledger.machine.booked + (old self).ledger.granted

  proved require @ledger.machine.parts.has(part),
    part.allowances.has(allowance),
    rules.involves(outing, part)
  proved require @dates.first <= outing.dates.first, outing.dates.last <= @dates.last
  claim if result is some(found) {
    found.allowance == allowance
      and found.used == rules.window_use(others, part, allowance, found.window_end)
      and rules.overdraws(outing, others, part, allowance, found.window_end)
  }

  claim every end: DayNumber {
    if rules.overdraws(outing, others, part, allowance, end) {
      result is some(found) and rules.is_as_full(others, part, allowance, found.window_end, end)
    }
  }

  // A window that ends after the calendar holds nothing that the calendar's last one doesn't.
  last = min(@dates.last + allowance.window_days - 1, last_day_of_calendar)
  ends = Span { first: @dates.first, last }
  meter = Meter { is_paper: part.is_paper, measure: allowance.measure, days: allowance.window_days }
  edit windows =
    @tallied.get_or_insert_by(meter, () => Windows(@in_window_reach, part, allowance, ends))
  window = try windows.fullest(outing, allowance.limit)
  Shortfall { allowance, window_end: window.end, used: window.used }
}
