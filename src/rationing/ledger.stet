// Records one machine's outings, and holds its grants to the rules of wear and rest.
import time { DayNumber }
import ./machine { Machine }
import ./obstacle { Obstacle }
import ./outing { Outing }
import ./rules

pub type Ledger { pub readonly machine: Machine, pub readonly granted: List<Outing> = [] }
  // No grant adds to a window that's beyond its allowance, when everything in it is counted.
  claim every part in @machine.parts {
    every allowance in part.allowances {
      every end: DayNumber {
        rules.window_use(@granted, part, allowance, end) == 0
          or rules.window_use(@machine.booked + @granted, part, allowance, end) <= allowance.limit
      }
    }
  }
  // Each grant leaves every part its rest, before and after every other outing.
  claim every part in @machine.parts {
    every i, outing in @granted {
      (every other in @machine.booked { rules.leaves_rest(outing, other, part) })
        and every other in @granted[..i] { rules.leaves_rest(outing, other, part) }
    }
  }

// What's booked is taken as a fact, even if it breaks the machine's limits.
pub fn Ledger.new(take machine: Machine) -> Ledger { Ledger { machine } }

// Promises the outing. A caller learns whether it fits from an `Outlook`.
pub fn Ledger.grant(edit self, outing: Outing) {
  proved require @fits(outing)
  claim @machine == old @machine
  claim @granted == old @granted + [outing]

  @granted.push(outing)
}

pub spec fn Ledger.fits(self, outing: Outing) -> Bool {
  every part in @machine.parts { rules.can_bear(part, outing, @machine.booked + @granted) }
}

// The obstacle names a part that the outing takes, and what it says about that part is so.
pub spec fn Ledger.is_true(self, obstacle: Obstacle, outing: Outing) -> Bool {
  any part in @machine.parts {
    part.name == obstacle.part and rules.involves(outing, part) and match obstacle.cause {
      :rest(clash) => clash.rest_days == part.rest_days
        and any other in @machine.booked + @granted {
          other.dates == clash.other and rules.involves(other, part)
        }
      :allowance(short) => part.allowances.has(short.allowance)
        and short.used
          == rules.window_use(@machine.booked + @granted, part, short.allowance, short.window_end)
      :any_window(allowance) => part.allowances.has(allowance)
    }
  }
}

// If the obstacle names a window, that's as full as any of the allowance's that the outing
// overdraws.
pub spec fn Ledger.is_fullest(self, obstacle: Obstacle, outing: Outing) -> Bool {
  :allowance(short) = obstacle.cause else return true
  others = @machine.booked + @granted
  any part in @machine.parts {
    part.name == obstacle.part and every end: DayNumber {
      if rules.overdraws(outing, others, part, short.allowance, end) {
        rules.is_as_full(others, part, short.allowance, short.window_end, end)
      }
    }
  }
}

// A limit that's true never rules out an outing that the machine could bear, even if it has no
// date.
pub proof fn true_obstacle_stops(ledger: Ledger, obstacle: Obstacle, outing: Outing) {
  claim if ledger.is_true(obstacle, outing) and obstacle.rules_out(outing) {
    not ledger.fits(outing)
  }
}
