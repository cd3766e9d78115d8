// Sorts all that a requester would rather have into a few groups, which can be ruled out whole.
import time { DayNumber }
import ./obstacle { Obstacle }
import ./outing { Outing, Units }
import ./request { Days, Request }
import ./rules
import ./span { Span }

// The outings that begin as `shortest` does, have at least its days and turns, and end by
// `last_end`. Whatever rules out a length with the fewest turns also rules it out with more.
pub data Gain { shortest: Outing, last_end: DayNumber } where shortest.dates.last <= last_end

pub spec fn Gain.has(self, other: Outing) -> Bool {
  other.dates.first == @shortest.dates.first
    and @shortest.dates.last <= other.dates.last <= @last_end
    and other.turns_per_day >= @shortest.turns_per_day
    and rules.is_alike(other, @shortest)
}

pub spec fn Gain.has_with_fewest_turns(self, other: Outing) -> Bool {
  @has(other) and other.turns_per_day == @shortest.turns_per_day
}

// Each of its lengths is one that the requester would rather have than `best`.
pub spec fn Gain.improves_on(self, best: Outing?, request: Request) -> Bool {
  rules.would_rather(@shortest, best, request)
    and @last_end - @shortest.dates.first < rules.days(request.outing)
}

pub fn Gain.ending_on(self, last: DayNumber) -> Outing {
  require @shortest.dates.last <= last <= @last_end

  Outing { ..@shortest, dates: Span { first: @shortest.dates.first, last } }
}

// All that would be better than `best` and begins on `first`. That's enough days with the same
// turns, and then more turns over fewer days. If there's no `best`, it's everything of use.
pub fn gains(request: Request, best: Outing?, first: DayNumber) -> List<Gain> {
  proved require rules.may_begin(first, request)
  proved require if best is some(outing) { rules.is_usable(outing, request) }
  claim every gain in result {
    gain.improves_on(best, request) and gain.shortest.dates.first == first
  }

  claim every other: Outing {
    if rules.would_rather(other, best, request) and other.dates.first == first {
      any gain in result { gain.has(other) }
    }
  }

  asked = request.outing.dates.days()
  outing =
    best else return [lengths(request, first, request.min_days, asked, request.fewest_turns())]

  // A nearer first day is a gain in itself, so it needs no extra day.
  enough = outing.dates.days()
    + if request.prefers_start(first, outing.dates.first) { 0 } else { 1 }
  turns = outing.turns_per_day
  var found = List<Gain>()
  if enough <= asked { found.push(lengths(request, first, enough, asked, turns)) }
  if enough > request.min_days and turns < request.outing.turns_per_day {
    found.push(lengths(request, first, request.min_days, enough - 1, turns + 1))
  }

  found
}

fn lengths(request: Request, first: DayNumber, fewest: Days, most: Days, turns: Units) -> Gain {
  Gain { shortest: request.cut_to(first, fewest, turns), last_end: first + most - 1 }
}

// The lengths that an obstacle rules out have no gaps, and more turns never get past it.
pub proof fn rules_out_all_between(obstacle: Obstacle, gain: Gain, from: DayNumber, to: DayNumber) {
  require gain.shortest.dates.last <= from <= to <= gain.last_end
  require obstacle.rules_out(gain.ending_on(from)), obstacle.rules_out(gain.ending_on(to))
  claim every other: Outing {
    if gain.has(other) and from <= other.dates.last <= to { obstacle.rules_out(other) }
  }
}
