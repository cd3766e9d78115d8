// What stands in an outing's way, and which other outings it stops by its own figures.
import time { DayNumber }
import ./machine { Allowance, Name, RestDays }
import ./outing { Outing }
import ./rules
import ./span { Span }

// Why an outing can't be granted.
pub data Obstacle { part: Name, cause: Cause }

// `any_window` has no date. It stops every outing whose own wear is beyond the allowance in some
// window, whenever it begins.
pub type Cause = rest(Clash) | allowance(Shortfall) | any_window(Allowance)

// The part is out on the `other` dates, and needs `rest_days` clear on each side of them.
pub data Clash { other: Span, rest_days: RestDays }

// The allowance's window that ends on `window_end` has too little left, as `used` is spoken for.
pub data Shortfall { allowance: Allowance, window_end: DayNumber, used: i128 }

fn Shortfall.window_start(self) -> Int { @window_end - @allowance.window_days + 1 }

// The first day of the other outing, or the last of the window if it names one.
pub fn Obstacle.date(self) -> DayNumber? {
  match @cause {
    :rest(clash) => clash.other.first
    :allowance(short) => short.window_end
    :any_window(_) => none
  }
}

// By the obstacle's own figures, the outing would cut into the rest or overdraw the window.
pub spec fn Obstacle.rules_out(self, outing: Outing) -> Bool {
  match @cause {
    :rest(clash) => outing.dates.first <= clash.other.last + clash.rest_days
      and clash.other.first <= outing.dates.last + clash.rest_days
    :allowance(short) => {
      from = short.window_end - short.allowance.window_days + 1
      added = rules.wear_between(outing, short.allowance.measure, from, short.window_end)
      added > 0 and short.used + added > short.allowance.limit
    }
    :any_window(allowance) => rules.is_beyond(outing, allowance)
  }
}

// Whether this obstacle, found for one outing, is also in the way of another that takes the same
// parts.
pub fn Obstacle.blocks(self, outing: Outing) -> Bool {
  claim result == @rules_out(outing)

  match @cause {
    :rest(clash) => clash.other.days_apart(outing.dates) < clash.rest_days
    :allowance(short) => {
      added = outing.wear(short.allowance.measure, short.window_start(), short.window_end)
      added > 0 and short.used > short.allowance.limit - added
    }
    :any_window(allowance) => is_beyond(outing, allowance)
  }
}

// No window holds more of an outing's wear than the one that begins with it.
fn is_beyond(outing: Outing, allowance: Allowance) -> Bool {
  claim result == rules.is_beyond(outing, allowance)

  first = outing.dates.first
  outing.wear(allowance.measure, first, first + allowance.window_days - 1) > allowance.limit
}

// Both are for one allowance of one part, and neither says that other outings use any of it.
internal spec fn Obstacle.is_echo_of(self, other: Obstacle) -> Bool {
  @part == other.part and match (@cause, other.cause) {
    (:allowance(a), :allowance(b)) => a.allowance == b.allowance and a.used == 0 and b.used == 0
    (:allowance(short), :any_window(allowance)) | (:any_window(allowance), :allowance(short)) =>
      short.allowance == allowance and short.used == 0
    (:any_window(a), :any_window(b)) => a == b
    else => false
  }
}

// Whether both name the same unused allowance of one part, so that only their dates can differ.
internal fn Obstacle.echoes(self, other: Obstacle) -> Bool {
  claim result == @is_echo_of(other)

  @unused_allowance() is some(allowance)
    and other.unused_allowance() == allowance
    and other.part == @part
}

// The allowance that it names, unless it says that other outings use some.
internal fn Obstacle.unused_allowance(self) -> Allowance? {
  match @cause {
    :rest(_) => none
    :allowance(short) => if short.used == 0 { short.allowance } else { none }
    :any_window(allowance) => allowance
  }
}
