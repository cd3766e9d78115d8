// What an exhibition, a researcher or a demonstrator asks for.
import json { Json }
import time { DayNumber }
import ./machine { Machine, Name }
import ./outing { Outing, Units }
import ./span { Span, last_day_of_calendar }

pub type Purpose = exhibition | research | demonstration
pub type Days = Int where it >= 1

// What will do. `original` allows a sister machine but no replica.
pub type Requirement = any_machine | original | this_machine

pub data Request is Json {
  id: Name,
  rank: Int,  // The lowest number is served first.
  purpose: Purpose,
  machine: Name,
  requires: Requirement = :any_machine,
  outing: Outing,
  // The days on which the outing may begin. By default that's just the first day that's asked.
  may_start: Span? = none,
  // The least that would still be of use. By default that's one day, and one turn if any are asked.
  min_days: Days = 1,
  min_turns_per_day: Units? = none,
}
  where min_days <= outing.dates.days(), "has a min_days that's more than it asks for",
    (min_turns_per_day else 0) <= outing.turns_per_day,
    "has a min_turns_per_day that's more than it asks for",
    (may_start else outing.dates).touches(outing.dates.first, outing.dates.first),
    "has a may_start that doesn't include the first day that it asks for",
    (may_start?.days() else 1) <= 366, "has a may_start that's longer than 366 days",
    (may_start?.last else outing.dates.first) + outing.dates.days() - 1 <= last_day_of_calendar,
    "has a may_start that would let its outing end after 9999-12-31"

pub fn Request.start_days(self) -> Span { @may_start else @outing.dates.first_days(1) }

// From the earliest day that the outing may begin to the latest that it may end.
pub fn Request.possible_dates(self) -> Span {
  starts = @start_days()
  Span { first: starts.first, last: starts.last + @outing.dates.days() - 1 }
}

pub fn Request.can_move(self) -> Bool {
  claim result == (@may_start is some(allowed) and allowed.first < allowed.last)

  @start_days().days() > 1
}

pub fn Request.accepts(self, machine: Machine) -> Bool {
  match @requires {
    :any_machine => true
    :original => machine.kind == :original
    :this_machine => machine.name == @machine
  }
}

pub fn Request.fewest_turns(self) -> Units { @min_turns_per_day else min(1, @outing.turns_per_day) }

// Whether the outing has all the days and turns that are asked, whenever it begins.
pub fn Request.is_met_by(self, outing: Outing) -> Bool {
  outing.dates.days() == @outing.dates.days()
    and Outing { ..outing, dates: @outing.dates } == @outing
}

// Whether `day` is nearer than `other` to the first day that's asked, or as near and earlier.
pub fn Request.prefers_start(self, day: DayNumber, other: DayNumber) -> Bool {
  asked = @outing.dates.first
  ((day - asked).abs(), day) < ((other - asked).abs(), other)
}

// The outing that's asked for, begun on `first` and cut down to `days` and to `turns_per_day`.
pub fn Request.cut_to(self, first: DayNumber, days: Days, turns_per_day: Units) -> Outing {
  require days <= @outing.dates.days(), turns_per_day <= @outing.turns_per_day

  Outing { ..@outing, dates: Span { first, last: first + days - 1 }, turns_per_day }
}
