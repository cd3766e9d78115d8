// Finds how much of a request one machine can bear, from one first day.
import time { DayNumber }
import ./ledger { Ledger, true_obstacle_stops }
import ./obstacle { Obstacle }
import ./outing { Outing, Units }
import ./outlook { Outlook }
import ./request { Days, Request }
import ./rules

// The outing begins on `first`, the requester could use it, and the machine can bear it.
pub spec fn is_fit_from(first: Int, outing: Outing, ledger: Ledger, request: Request) -> Bool {
  outing.dates.first == first and rules.is_usable(outing, request) and ledger.fits(outing)
}

// Returns the outing with the most turns a day that fits and, of those, the one with the most days.
// Returns none if nothing fits that the requester could use.
pub fn best_from(edit outlook: Outlook, request: Request, first: DayNumber) -> Outing? {
  proved require outlook.dates == request.possible_dates()
  proved require rules.may_begin(first, request)
  claim if result is some(outing) { is_fit_from(first, outing, outlook.ledger, request) }
  claim every other: Outing {
    if is_fit_from(first, other, outlook.ledger, request) {
      not rules.would_rather(other, result, request)
    }
  }

  var too_many = request.outing.turns_per_day
  if longest_fit(edit outlook, request, first, too_many) is some(outing) { return outing }

  // Whatever fits would fit with fewer turns, so the most can be found by halving.
  var best = try longest_fit(edit outlook, request, first, request.fewest_turns())
  while too_many - best.turns_per_day > 1 {
    invariant every other: Outing {
      if is_fit_from(first, other, outlook.ledger, request) {
        other.turns_per_day < too_many
          and (other.turns_per_day < best.turns_per_day or other.dates.last <= best.dates.last)
      }
    }

    turns = best.turns_per_day + (too_many - best.turns_per_day) / 2
    if longest_fit(edit outlook, request, first, turns) is some(outing) {
      best = outing
    } else {
      too_many = turns
    }
  }

  best
}

// Begins with all the days that are asked, and cuts the outing back past one obstacle after
// another. Halving won't do here. A longer outing may fit where a shorter one doesn't, because its
// way out and its way back no longer share a window.
fn longest_fit(
  edit outlook: Outlook,
  request: Request,
  first: DayNumber,
  turns_per_day: Units,
) -> Outing? {
  proved require outlook.dates == request.possible_dates()
  proved require rules.may_begin(first, request)
  require request.fewest_turns() <= turns_per_day <= request.outing.turns_per_day
  claim if result is some(outing) {
    is_fit_from(first, outing, outlook.ledger, request) and outing.turns_per_day == turns_per_day
  }

  // Nothing longer fits, with these turns or with more.
  claim every other: Outing {
    if is_fit_from(first, other, outlook.ledger, request) and other.turns_per_day >= turns_per_day {
      result is some(outing) and other.dates.last <= outing.dates.last
    }
  }

  var outing = request.cut_to(first, request.outing.dates.days(), turns_per_day)
  var shortest_probe: Days = request.min_days
  while outlook.obstacle(outing) is some(found) {
    invariant outing.dates.first == first and outing.turns_per_day == turns_per_day
    invariant rules.is_usable(outing, request)
    invariant every other: Outing {
      if is_fit_from(first, other, outlook.ledger, request)
          and other.turns_per_day >= turns_per_day {
        other.dates.last <= outing.dates.last
      }
    }

    decreases outing.dates.days()

    obstacle = probe_deeper(edit outlook, outing, found, edit shortest_probe) else found
    prove every other: Outing {
      if is_fit_from(first, other, outlook.ledger, request) { not obstacle.rules_out(other) }
    } by {
      true_obstacle_stops(outlook.ledger, obstacle, other)
    }

    outing = try cut_past(obstacle, outing, request.min_days)
  }

  outing
}

// Looks for an obstacle that cuts the outing back further than `found` does. The fullest window may
// be overdrawn by a hair, and the next fullest too, so that each would cut only a day.
//
// `shortest_probe` is the fewest days that are still worth probing. This probes the length halfway
// down to it, and after a miss raises it past that length, so that a search has few misses.
fn probe_deeper(
  edit outlook: Outlook,
  outing: Outing,
  found: Obstacle,
  edit shortest_probe: Days,
) -> Obstacle? {
  proved require outlook.dates.first <= outing.dates.first, outing.dates.last <= outlook.dates.last
  claim if result is some(deeper) {
    outlook.ledger.is_true(deeper, outing) and deeper.rules_out(outing)
  }

  days = outing.dates.days()
  if days <= shortest_probe { return none }
  middle = shortest_probe + (days - shortest_probe) / 2
  probe = outing.first_days(middle)
  if found.blocks(probe) { return none }
  if outlook.obstacle(probe) is some(deeper) and deeper.blocks(outing) { return deeper }
  shortest_probe = middle + 1
  none
}

// The longest of the shorter outings that gets past the obstacle, or none if that's too short. One
// obstacle tends to rule out many lengths, and is far quicker to ask than the outlook.
fn cut_past(obstacle: Obstacle, outing: Outing, min_days: Days) -> Outing? {
  proved require obstacle.rules_out(outing)
  claim if result is some(shorter) {
    min_days <= shorter.dates.days() < outing.dates.days()
      and shorter == outing.first_days(shorter.dates.days())
  }

  // The obstacle stops each length that's passed over, with these turns or with more.
  claim every other: Outing {
    if other.dates.first == outing.dates.first
        and min_days <= other.dates.days() <= outing.dates.days()
        and other.turns_per_day >= outing.turns_per_day
        and rules.is_alike(other, outing)
        and not obstacle.rules_out(other) {
      result is some(shorter) and other.dates.last <= shorter.dates.last
    }
  }

  for days in reverse min_days..outing.dates.days() {
    shorter = outing.first_days(days)
    if not obstacle.blocks(shorter) { return shorter }
  }

  none
}
