// The conservator's rules, in the words that the claims use. None of this runs, and it shares no
// function with the code that it judges.
import time { DayNumber }
import ./machine { Allowance, Machine, Part }
import ./outing { Measure, Outing }
import ./request { Request }

pub spec fn involves(outing: Outing, part: Part) -> Bool {
  if part.is_paper { outing.takes != :machine } else { outing.takes != :papers }
}

// The outing takes at least one of the machine's parts, so its wear isn't lost.
pub spec fn is_charged(outing: Outing, machine: Machine) -> Bool {
  any part in machine.parts { involves(outing, part) }
}

// The outing takes a part of the machine that has an allowance of light.
pub spec fn risks_fading(outing: Outing, machine: Machine) -> Bool {
  any part in machine.parts {
    involves(outing, part) and any allowance in part.allowances { allowance.measure == :light }
  }
}

pub spec fn daily_wear(outing: Outing, measure: Measure) -> Int {
  match measure {
    :turns => outing.turns_per_day
    :light => outing.lux_hours_per_day
    :handling => outing.handling_minutes_per_day
    :travel => 0
  }
}

// The wear on the days `from` to `to`, including both.
pub spec fn wear_between(outing: Outing, measure: Measure, from: Int, to: Int) -> Int {
  claim result >= 0

  days = max(0, min(to, outing.dates.last) + 1 - max(from, outing.dates.first))
  way_out = if from <= outing.dates.first <= to { outing.km_each_way } else { 0 }
  way_back = if from <= outing.dates.last <= to { outing.km_each_way } else { 0 }
  if measure == :travel { way_out + way_back } else { days * daily_wear(outing, measure) }
}

// `wear_between` is what a count that goes a day at a time would find.
pub proof fn wear_adds_up_by_day(outing: Outing, measure: Measure, from: Int, day: Int) {
  require from <= day

  spec journeys =
    (if day == outing.dates.first { 1 } else { 0 }) + (if day == outing.dates.last { 1 } else { 0 })
  spec that_day = if measure == :travel {
    journeys * outing.km_each_way
  } else if outing.dates.first <= day <= outing.dates.last {
    daily_wear(outing, measure)
  } else {
    0
  }

  claim wear_between(outing, measure, from, from - 1) == 0
  claim wear_between(outing, measure, from, day)
    == wear_between(outing, measure, from, day - 1) + that_day
}

pub spec fn part_wear(outing: Outing, part: Part, measure: Measure, from: Int, to: Int) -> Int {
  if involves(outing, part) { wear_between(outing, measure, from, to) } else { 0 }
}

pub spec fn total_wear(outings: [Outing], part: Part, measure: Measure, from: Int, to: Int) -> Int {
  outings.sum(outing => part_wear(outing, part, measure, from, to))
}

// What the outings use of an allowance, in its window that ends on `end`.
pub spec fn window_use(outings: [Outing], part: Part, allowance: Allowance, end: Int) -> Int {
  total_wear(outings, part, allowance.measure, end - allowance.window_days + 1, end)
}

// The outing adds to this window, and leaves it beyond the allowance.
pub spec fn overdraws(
  outing: Outing,
  others: [Outing],
  part: Part,
  allowance: Allowance,
  end: Int,
) -> Bool {
  added = part_wear(outing, part, allowance.measure, end - allowance.window_days + 1, end)
  added > 0 and window_use(others, part, allowance, end) + added > allowance.limit
}

// Other outings use more of the window that ends on `end` than of the one that ends on `other`, or
// they use as much and it's no later.
pub spec fn is_as_full(
  others: [Outing],
  part: Part,
  allowance: Allowance,
  end: Int,
  other: Int,
) -> Bool {
  used = window_use(others, part, allowance, end)
  other_used = window_use(others, part, allowance, other)
  used > other_used or (used == other_used and end <= other)
}

// The outing's own wear is beyond the allowance in some window.
pub spec fn is_beyond(outing: Outing, allowance: Allowance) -> Bool {
  any end: DayNumber {
    wear_between(outing, allowance.measure, end - allowance.window_days + 1, end) > allowance.limit
  }
}

// If both outings take the part, one of them ends at least its rest days before the other begins.
pub spec fn leaves_rest(a: Outing, b: Outing, part: Part) -> Bool {
  not involves(a, part)
    or not involves(b, part)
    or a.dates.last + part.rest_days < b.dates.first
    or b.dates.last + part.rest_days < a.dates.first
}

pub spec fn can_bear(part: Part, outing: Outing, others: [Outing]) -> Bool {
  (every other in others { leaves_rest(outing, other, part) })
    and every allowance in part.allowances {
      every end: DayNumber { not overdraws(outing, others, part, allowance, end) }
    }
}

pub spec fn days(outing: Outing) -> Int { outing.dates.last - outing.dates.first + 1 }

pub spec fn may_begin(day: Int, request: Request) -> Bool {
  allowed = request.may_start else return day == request.outing.dates.first
  allowed.first <= day <= allowed.last
}

// They differ at most in their dates and their turns.
pub spec fn is_alike(a: Outing, b: Outing) -> Bool {
  a.takes == b.takes
    and a.lux_hours_per_day == b.lux_hours_per_day
    and a.handling_minutes_per_day == b.handling_minutes_per_day
    and a.km_each_way == b.km_each_way
}

// The outing begins on a day that's allowed. It's what was asked for, or that with fewer days or
// turns, down to the least that's of use.
pub spec fn is_usable(outing: Outing, request: Request) -> Bool {
  asked = request.outing
  fewest_turns = request.min_turns_per_day else if asked.turns_per_day == 0 { 0 } else { 1 }
  may_begin(outing.dates.first, request)
    and request.min_days <= days(outing) <= days(asked)
    and fewest_turns <= outing.turns_per_day <= asked.turns_per_day
    and is_alike(outing, asked)
}

// It's all that was asked for, though it may begin on another day.
pub spec fn is_in_full(outing: Outing, request: Request) -> Bool {
  asked = request.outing
  days(outing) == days(asked)
    and outing.turns_per_day == asked.turns_per_day
    and is_alike(outing, asked)
}

pub spec fn meets_requirement(machine: Machine, request: Request) -> Bool {
  not (request.requires == :original and machine.kind == :replica)
    and not (request.requires == :this_machine and machine.name != request.machine)
}

// The requester would accept the machine, and it has something that the outing takes. It isn't an
// original if the `wanted` one is a replica.
pub spec fn will_do(machine: Machine, wanted: Machine, request: Request) -> Bool {
  meets_requirement(machine, request)
    and is_charged(request.outing, machine)
    and not (wanted.kind == :replica and machine.kind == :original)
}

pub spec fn days_moved(outing: Outing, request: Request) -> Int {
  asked = request.outing.dates.first
  max(outing.dates.first - asked, asked - outing.dates.first)
}

// Turns a day count first, then days, then the nearer first day, and then the earlier.
pub spec fn is_as_good(a: Outing, b: Outing, request: Request) -> Bool {
  if a.turns_per_day != b.turns_per_day { return a.turns_per_day > b.turns_per_day }
  if days(a) != days(b) { return days(a) > days(b) }
  days_moved(a, request) < days_moved(b, request)
    or (days_moved(a, request) == days_moved(b, request) and a.dates.first <= b.dates.first)
}

// The requester could use `other`, and would rather have it than `best`.
pub spec fn would_rather(other: Outing, best: Outing?, request: Request) -> Bool {
  is_usable(other, request) and not (best is some(outing) and is_as_good(outing, other, request))
}

// Each request is there once, in order of rank, and ties are in the order that they were given.
pub spec fn is_ranking(ranked: [Request], given: [Request]) -> Bool {
  is_permutation(ranked, given) and every j in 0..ranked.size {
    every i in 0..j {
      ranked[i].rank < ranked[j].rank
        or (ranked[i].rank == ranked[j].rank and appears_before(given, ranked[i], ranked[j]))
    }
  }
}

pub spec fn are_distinct(names: [Text]) -> Bool {
  every j in 0..names.size {
    every i in 0..j { names[i] != names[j] }
  }
}

pub spec fn has_valid_parts(machine: Machine) -> Bool {
  are_distinct(machine.parts.map(part => part.name))
    and any part in machine.parts { not part.is_paper }
}

pub spec fn has_valid_bookings(machine: Machine) -> Bool {
  every outing in machine.booked { is_charged(outing, machine) }
}

// The machines have no mistake.
pub spec fn is_museum(machines: [Machine]) -> Bool {
  are_distinct(machines.map(machine => machine.name)) and every machine in machines {
    has_valid_parts(machine)
      and has_valid_bookings(machine)
      and are_distinct(machine.substitutes)
      and every name in machine.substitutes {
        name != machine.name and any other in machines { other.name == name }
      }
  }
}
