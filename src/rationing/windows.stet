// Searches an allowance's rolling windows for the fullest that an outing would overdraw.
import time { DayNumber }
import ./machine { Allowance, Part, WindowDays }
import ./outing { Measure, Outing, Units }
import ./rules
import ./span { Span }

// The windows of `days` days that end on each day of `ends`, and what other outings use in them.
// Each search keeps what it works out, so the next has less to do.
pub type Windows {
  pub readonly measure: Measure,
  pub readonly days: WindowDays,
  pub readonly ends: Span,
  steady: i128,                // The wear of the outings that put the same into every window.
  varying: List<Outing>,       // The rest of the outings.
  halves: List<Windows> = [],  // The early and the late half, once a search has needed them.
  most: i128,                  // No window holds more than this.
}
  claim every end in @ends.first..=@ends.last { @used(end) <= @most }
  claim if @ends.first == @ends.last { @used(@ends.first) == @most }
  claim @halves.is_empty() or @splits_into(@halves)

// A window, by its last day, and what other outings use in it.
pub data Window { end: DayNumber, used: i128 }

pub spec fn Windows.used(self, end: Int) -> Int {
  @steady + wear_of(@varying, @measure, end - @days + 1, end)
}

spec fn Windows.splits_into(self, halves: [Windows]) -> Bool {
  halves.size == 2
    and halves[0].ends.first == @ends.first
    and halves[0].ends.last + 1 == halves[1].ends.first
    and halves[1].ends.last == @ends.last
    and every half in halves {
      half.measure == @measure
        and half.days == @days
        and every end in half.ends.first..=half.ends.last { half.used(end) == @used(end) }
    }
}

spec fn wear_of(outings: [Outing], measure: Measure, from: Int, to: Int) -> Int {
  outings.sum(outing => rules.wear_between(outing, measure, from, to))
}

pub spec fn Windows.is_overdrawn(self, end: Int, outing: Outing, limit: Units) -> Bool {
  added = rules.wear_between(outing, @measure, end - @days + 1, end)
  @ends.first <= end <= @ends.last and added > 0 and @used(end) + added > limit
}

// `best` has more in it than `used`, or as much and it ends no later.
pub spec fn is_as_full(best: Window?, used: Int, end: Int) -> Bool {
  best is some(window) and (window.used > used or (window.used == used and window.end <= end))
}

pub fn Windows.new(others: [Outing], part: Part, allowance: Allowance, ends: Span) -> Windows {
  claim result.measure == allowance.measure
    and result.days == allowance.window_days
    and result.ends == ends
  claim every end in ends.first..=ends.last {
    result.used(end) == rules.window_use(others, part, allowance, end)
  }

  from = ends.first - allowance.window_days + 1
  varying =
    others.filter(other => other.dates.touches(from, ends.last) and part.goes_with(other.takes))
  most = tally(varying, allowance.measure, from, ends.last)
  Windows {
    measure: allowance.measure,
    days: allowance.window_days,
    ends,
    steady: 0,
    varying,
    most,
  }
}

// Of the windows that the outing would take beyond `limit`, finds the one in which other outings
// use the most, and the earliest of those. It's `best` unless one of them beats that.
pub fn Windows.fullest(edit self, outing: Outing, limit: Units, best: Window? = none) -> Window? {
  claim identical(self, Windows { ..old self, halves: @halves, most: @most })
  claim result == best
    or (result is some(found)
      and found.used == @used(found.end)
      and @is_overdrawn(found.end, outing, limit))
  claim if best is some(window) { is_as_full(result, window.used, window.end) }
  claim every end in @ends.first..=@ends.last {
    if @is_overdrawn(end, outing, limit) { is_as_full(result, @used(end), end) }
  }

  decreases @ends.last - @ends.first

  // Most windows are never tallied one by one, since a whole run of them has room, or is too empty.
  added = outing.wear(@measure, @ends.first - @days + 1, @ends.last)
  if added == 0 or @most <= limit - added { return best }
  if best is some(window) and (window.used, @ends.first) >= (@most, window.end) { return best }
  if @ends.first == @ends.last { return Window { end: @ends.first, used: @most } }

  var halves = if @halves.is_empty() { @split() } else { replace(edit @halves, []) }
  fuller = if halves[0].most >= halves[1].most { 0 } else { 1 }
  so_far = halves[fuller].fullest(outing, limit, best)
  found = halves[1 - fuller].fullest(outing, limit, so_far)
  @most = max(halves[0].most, halves[1].most)

  // With no outings to go through, they're quick to make again, and there could be millions.
  if not @varying.is_empty() { @halves = halves }
  found
}

fn Windows.split(self) -> List<Windows> {
  require @ends.first < @ends.last
  claim @splits_into(result)

  middle = @ends.first + (@ends.last - @ends.first) / 2
  [
    @within(Span { first: @ends.first, last: middle }),
    @within(Span { first: middle + 1, last: @ends.last }),
  ]
}

// Fewer windows have fewer outings that vary, so a long history is soon down to one number.
fn Windows.within(self, ends: Span) -> Windows {
  claim result.measure == @measure and result.days == @days and result.ends == ends
  claim every end in ends.first..=ends.last { result.used(end) == @used(end) }

  from = ends.first - @days + 1
  var steady = @steady, varying = List<Outing>()
  for at, outing in @varying {
    invariant every end in ends.first..=ends.last {
      steady + wear_of(varying, @measure, end - @days + 1, end)
        == @steady + wear_of(@varying[..at], @measure, end - @days + 1, end)
    }

    in_all = outing.wear(@measure, ends.last - @days + 1, ends.first)
    if in_all == outing.wear(@measure, from, ends.last) {
      steady += in_all
    } else {
      varying.push(outing)
    }
  }

  most = steady + tally(varying, @measure, from, ends.last)
  Windows { measure: @measure, days: @days, ends, steady, varying, most }
}

fn tally(outings: [Outing], measure: Measure, from: Int, to: Int) -> i128 {
  claim result == wear_of(outings, measure, from, to)

  var total = i128(0)
  for outing in outings { total += outing.wear(measure, from, to) }
  total
}
