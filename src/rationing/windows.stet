// Searches an allowance's rolling windows for the fullest that an outing would overdraw.
import time { DayNumber }
import ./machine { Allowance, Part, WindowDays }
import ./outing { Measure, Outing, Units }
import ./rules
import ./span { Span }

// The windows of `days` days that end on each day of `ends`, and what other outings use in them.
// Each search keeps what it works out, so the next has less to do.
pub type Windows {
  pub readonly measure: Measure,
  pub readonly days: WindowDays,
  pub readonly ends: Span,
  // Most outings change by the same amount from each window to the next, if they change at all.
  // They put `base` into the first window, and `step` more into each one after it.
  base: i128 = 0,
  step: i128 = 0,
  varying: List<Outing>,       // The rest of the outings.
  halves: List<Windows> = [],  // The early and the late half, once a search has needed them.
  most: i128,                  // No window holds more than this.
}
  claim every end in @ends.first..=@ends.last { @used(end) <= @most }
  claim if @ends.first == @ends.last { @used(@ends.first) == @most }
  claim @halves.is_empty() or @splits_into(@halves)

// A window, by its last day, and what other outings use in it.
pub data Window { end: DayNumber, used: i128 }

pub spec fn Windows.used(self, end: Int) -> Int {
  @base + @step * (end - @ends.first) + wear_of(@varying, @measure, end - @days + 1, end)
}

spec fn Windows.splits_into(self, halves: [Windows]) -> Bool {
  halves.size == 2
    and halves[0].ends.first == @ends.first
    and halves[0].ends.last + 1 == halves[1].ends.first
    and halves[1].ends.last == @ends.last
    and every half in halves {
      half.measure == @measure
        and half.days == @days
        and every end in half.ends.first..=half.ends.last { half.used(end) == @used(end) }
    }
}

spec fn wear_of(outings: [Outing], measure: Measure, from: Int, to: Int) -> Int {
  outings.sum(outing => rules.wear_between(outing, measure, from, to))
}

pub spec fn Windows.is_overdrawn(self, end: Int, outing: Outing, limit: Units) -> Bool {
  added = rules.wear_between(outing, @measure, end - @days + 1, end)
  @ends.first <= end <= @ends.last and added > 0 and @used(end) + added > limit
}

// `best` has more in it than `used`, or as much and it ends no later.
pub spec fn holds_its_lead(best: Window?, used: Int, end: Int) -> Bool {
  best is some(window) and (window.used > used or (window.used == used and window.end <= end))
}

pub fn Windows.new(others: [Outing], part: Part, allowance: Allowance, ends: Span) -> Windows {
  claim result.measure == allowance.measure
    and result.days == allowance.window_days
    and result.ends == ends
  claim every end in ends.first..=ends.last {
    result.used(end) == rules.window_use(others, part, allowance, end)
  }

  from = ends.first - allowance.window_days + 1
  varying = others.filter(
    other => part.goes_with(other.takes) and other.wear(allowance.measure, from, ends.last) > 0
  )
  most = tally(varying, allowance.measure, from, ends.last)
  Windows { measure: allowance.measure, days: allowance.window_days, ends, varying, most }
}

// Of the windows that the outing would take beyond `limit`, finds the one in which other outings
// use the most, and the earliest of those. It's `best` unless one of them beats that.
pub fn Windows.fullest(edit self, outing: Outing, limit: Units, best: Window? = none) -> Window? {
  claim identical(self, Windows { ..old self, halves: @halves, most: @most })
  claim result == best
    or (result is some(found)
      and found.used == @used(found.end)
      and @is_overdrawn(found.end, outing, limit))
  claim if best is some(window) { holds_its_lead(result, window.used, window.end) }
  claim every end in @ends.first..=@ends.last {
    if @is_overdrawn(end, outing, limit) { holds_its_lead(result, @used(end), end) }
  }

  decreases @ends.last - @ends.first

  // Most windows are never tallied one by one, since a whole run of them has room, or is too empty.
  added = outing.wear(@measure, @ends.first - @days + 1, @ends.last)
  if added == 0 or @most <= limit - added { return best }
  if best is some(window) and (window.used, @ends.first) >= (@most, window.end) { return best }
  if @ends.first == @ends.last { return Window { end: @ends.first, used: @most } }

  var halves = if @halves.is_empty() { @split() } else { replace(edit @halves, []) }
  fuller = if halves[0].most >= halves[1].most { 0 } else { 1 }
  so_far = halves[fuller].fullest(outing, limit, best)
  found = halves[1 - fuller].fullest(outing, limit, so_far)
  @most = max(halves[0].most, halves[1].most)

  // With no outings to go through, they're quick to make again, and there could be millions.
  if not @varying.is_empty() { @halves = halves }
  found
}

fn Windows.split(self) -> List<Windows> {
  require @ends.first < @ends.last
  claim @splits_into(result)

  middle = @ends.first + (@ends.last - @ends.first) / 2
  [
    @within(Span { first: @ends.first, last: middle }),
    @within(Span { first: middle + 1, last: @ends.last }),
  ]
}

// Fewer windows have fewer outings that vary, so a long history is soon down to two numbers.
fn Windows.within(self, ends: Span) -> Windows {
  claim result.measure == @measure and result.days == @days and result.ends == ends
  claim every end in ends.first..=ends.last { result.used(end) == @used(end) }

  from = ends.first - @days + 1
  var base = @base + @step * (ends.first - @ends.first), step = @step, varying = List<Outing>()
  for at, outing in @varying {
    invariant every end in ends.first..=ends.last {
      base + step * (end - ends.first) + wear_of(varying, @measure, end - @days + 1, end)
        == @base
          + @step * (end - @ends.first)
          + wear_of(@varying[..at], @measure, end - @days + 1, end)
    }

    if is_crossed(outing.dates.first, ends, @days) or is_crossed(outing.dates.last, ends, @days) {
      varying.push(outing)
    } else {
      first = outing.wear(@measure, from, ends.first)
      change = outing.wear(@measure, from + 1, ends.first + 1) - first
      prove every end in ends.first..=ends.last {
        rules.wear_between(outing, @measure, end - @days + 1, end)
          == first + change * (end - ends.first)
      } by {
        changes_evenly(outing, @measure, ends, @days, end)
      }

      base += first
      step += change
    }
  }

  most = base + max(step, 0) * (ends.last - ends.first) + tally(varying, @measure, from, ends.last)
  Windows { measure: @measure, days: @days, ends, base, step, varying, most }
}

// Whether the day is in some of the windows, but not in all.
fn is_crossed(day: DayNumber, ends: Span, days: WindowDays) -> Bool {
  ends.first < day <= ends.last or ends.first < day + days <= ends.last
}

// If the windows' edges cross neither of its ends, an outing has a day more in each window than in
// the one before, or a day fewer, or just as many.
proof fn changes_evenly(outing: Outing, measure: Measure, ends: Span, days: WindowDays, end: Int) {
  spec first = rules.wear_between(outing, measure, ends.first - days + 1, ends.first)
  spec second = rules.wear_between(outing, measure, ends.first - days + 2, ends.first + 1)
  spec later = rules.wear_between(outing, measure, end - days + 1, end)

  require not is_crossed(outing.dates.first, ends, days),
    not is_crossed(outing.dates.last, ends, days)
  require ends.first <= end <= ends.last

  claim later == first + (second - first) * (end - ends.first)

  if end == ends.first or measure == :travel { return }
  spec daily = rules.daily_wear(outing, measure)
  spec is_entering = outing.dates.first <= ends.first < outing.dates.last
  spec is_leaving = outing.dates.first + days <= ends.first < outing.dates.last + days
  if is_entering == is_leaving { return }
  if is_entering {
    prove second == first + daily and later == first + daily * (end - ends.first)
  } else {
    prove second == first - daily and later == first - daily * (end - ends.first)
  }
}

fn tally(outings: [Outing], measure: Measure, from: Int, to: Int) -> i128 {
  claim result == wear_of(outings, measure, from, to)

  var total = i128(0)
  for outing in outings { total += outing.wear(measure, from, to) }
  total
}
