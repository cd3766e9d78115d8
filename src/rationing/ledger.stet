// One machine's outings, and the test of whether it can bear another.
import time { DayNumber }
import ./machine { Allowance, Machine, Name, Part, RestDays }
import ./outing { Measure, Outing }
import ./outlook { Outlook }
import ./rules
import ./span { Span, last_day_of_calendar }

pub type Ledger { pub readonly machine: Machine, pub readonly granted: List<Outing> = [] }
  // No grant adds to a window that's beyond its allowance, when everything in it is counted.
  claim every part in @machine.parts {
    every allowance in part.allowances {
      every end: DayNumber {
        rules.window_use(@granted, part, allowance, end) == 0
          or rules.window_use(@machine.booked + @granted, part, allowance, end) <= allowance.limit
      }
    }
  }
  // Each grant leaves every part its rest, before and after every other outing.
  claim every part in @machine.parts {
    every i, outing in @granted {
      (every other in @machine.booked { rules.leaves_rest(outing, other, part) })
        and every other in @granted[..i] { rules.leaves_rest(outing, other, part) }
    }
  }

pub spec fn Ledger.fits(self, outing: Outing) -> Bool {
  every part in @machine.parts { rules.can_bear(part, outing, @machine.booked + @granted) }
}

// The obstacle names a part that the outing takes, and what it says about that part is so.
pub spec fn Ledger.is_true(self, obstacle: Obstacle, outing: Outing) -> Bool {
  any part in @machine.parts {
    part.name == obstacle.part and rules.involves(outing, part) and match obstacle.cause {
      :rest(clash) => clash.rest_days == part.rest_days
        and any other in @machine.booked + @granted {
          other.dates == clash.other and rules.involves(other, part)
        }
      :allowance(short) => part.allowances.has(short.allowance)
        and short.used
          == rules.window_use(@machine.booked + @granted, part, short.allowance, short.window_end)
      :any_window(allowance) => part.allowances.has(allowance)
    }
  }
}

// If the obstacle names a window, that's as full as any of the allowance's that the outing
// overdraws.
pub spec fn Ledger.is_fullest(self, obstacle: Obstacle, outing: Outing) -> Bool {
  :allowance(short) = obstacle.cause else return true
  others = @machine.booked + @granted
  any part in @machine.parts {
    part.name == obstacle.part and every end: DayNumber {
      if rules.overdraws(outing, others, part, short.allowance, end) {
        rules.is_as_full(others, part, short.allowance, short.window_end, end)
      }
    }
  }
}

// Why an outing can't be granted.
pub data Obstacle { part: Name, cause: Cause }

// `any_window` has no date. It stops every outing whose own wear is beyond the allowance in some
// window, whenever it begins.
pub type Cause = rest(Clash) | allowance(Shortfall) | any_window(Allowance)

// The part is out on the `other` dates, and needs `rest_days` clear on each side of them.
pub data Clash { other: Span, rest_days: RestDays }

// The allowance's window that ends on `window_end` has too little left, as `used` is spoken for.
pub data Shortfall { allowance: Allowance, window_end: DayNumber, used: i128 }

// By the obstacle's own figures, the outing would cut into the rest or overdraw the window.
pub spec fn Obstacle.rules_out(self, outing: Outing) -> Bool {
  match @cause {
    :rest(clash) => outing.dates.first <= clash.other.last + clash.rest_days
      and clash.other.first <= outing.dates.last + clash.rest_days
    :allowance(short) => {
      from = short.window_end - short.allowance.window_days + 1
      added = rules.wear_between(outing, short.allowance.measure, from, short.window_end)
      added > 0 and short.used + added > short.allowance.limit
    }
    :any_window(allowance) => rules.is_beyond(outing, allowance)
  }
}

// A limit that's true never rules out an outing that the machine could bear, even if it has no
// date.
pub proof fn true_obstacle_stops(ledger: Ledger, obstacle: Obstacle, outing: Outing) {
  claim if ledger.is_true(obstacle, outing) and obstacle.rules_out(outing) {
    not ledger.fits(outing)
  }
}

// Both are for one allowance of one part, and neither says that other outings use any of it.
internal spec fn Obstacle.is_echo_of(self, other: Obstacle) -> Bool {
  @part == other.part and match (@cause, other.cause) {
    (:allowance(a), :allowance(b)) => a.allowance == b.allowance and a.used == 0 and b.used == 0
    (:allowance(short), :any_window(allowance)) | (:any_window(allowance), :allowance(short)) =>
      short.allowance == allowance and short.used == 0
    (:any_window(a), :any_window(b)) => a == b
    else => false
  }
}

// Whether this obstacle, found for one outing, is also in the way of another that takes the same
// parts.
pub fn Obstacle.blocks(self, outing: Outing) -> Bool {
  claim result == @rules_out(outing)

  match @cause {
    :rest(clash) => clash.other.days_apart(outing.dates) < clash.rest_days
    :allowance(short) => {
      added = outing.wear(short.allowance.measure, short.window_start(), short.window_end)
      added > 0 and short.used > short.allowance.limit - added
    }
    :any_window(allowance) => is_beyond(outing, allowance)
  }
}

// No window holds more of an outing's wear than the one that begins with it.
fn is_beyond(outing: Outing, allowance: Allowance) -> Bool {
  claim result == rules.is_beyond(outing, allowance)

  first = outing.dates.first
  outing.wear(allowance.measure, first, first + allowance.window_days - 1) > allowance.limit
}

// The first day of the other outing, or the last of the window if it names one.
pub fn Obstacle.date(self) -> DayNumber? {
  match @cause {
    :rest(clash) => clash.other.first
    :allowance(short) => short.window_end
    :any_window(_) => none
  }
}

// The allowance that it names, unless it says that other outings use some.
internal fn Obstacle.unused_allowance(self) -> Allowance? {
  match @cause {
    :rest(_) => none
    :allowance(short) => if short.used == 0 { short.allowance } else { none }
    :any_window(allowance) => allowance
  }
}

// Whether both name the same unused allowance of one part, so that only their dates can differ.
internal fn Obstacle.echoes(self, other: Obstacle) -> Bool {
  claim result == @is_echo_of(other)

  @unused_allowance() is some(allowance)
    and other.unused_allowance() == allowance
    and other.part == @part
}

fn Shortfall.window_start(self) -> Int { @window_end - @allowance.window_days + 1 }

// What's booked is taken as a fact, even if it breaks the machine's limits.
pub fn Ledger.new(take machine: Machine) -> Ledger { Ledger { machine } }

// Returns the first part that can't bear the outing, or none if they all can.
pub fn Ledger.obstacle(self, outing: Outing) -> Obstacle? {
  claim (result is none) == @fits(outing)

  var outlook = Outlook(self, outing.dates)
  outlook.obstacle(outing)
}

// Promises the outing, or else changes nothing and returns what's in its way.
pub fn Ledger.grant(edit self, outing: Outing) -> Obstacle? {
  claim (result is none) == (old self).fits(outing)
  claim @machine == old @machine
  claim @granted == if result is none { old @granted + [outing] } else { old @granted }

  if @obstacle(outing) is some(found) { return found }
  @granted.push(outing)
  none
}
