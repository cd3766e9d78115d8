// What the conservator says about each machine.
import json { Json }
import ./outing { Measure, Outing, Takes, Units }

pub type Name = Text where not it.is_blank(), "can't be blank"

// The longest window covers every date that can be written, so it's a limit for a part's whole
// life.
pub type WindowDays = Int where 1 <= it <= 3_652_425
pub type RestDays = Int where it >= 0

// At most `limit` units in any `window_days` days in a row.
pub data Allowance { measure: Measure, limit: Units, window_days: WindowDays }

// A part of a machine, or one of its papers. A measure that has no allowance has no limit.
pub data Part {
  name: Name,
  is_paper: Bool = false,
  rest_days: RestDays = 0,  // Clear days between one outing and the next.
  allowances: List<Allowance> = [],
}
  where not is_paper or allowances.all(each => each.measure != :turns),
    "is a paper, so it can't have an allowance of turns"

pub fn Part.goes_with(self, takes: Takes) -> Bool {
  match takes {
    :everything => true
    :machine => not @is_paper
    :papers => @is_paper
  }
}

fn Part.longest_period(self) -> Int {
  claim @rest_days <= result and every each in @allowances { each.window_days <= result }

  max(@rest_days, @allowances.max_by(each => each.window_days)?.window_days else 1)
}

pub type Kind = original | replica

pub data Machine is Json {
  name: Name,
  kind: Kind,
  parts: List<Part>,
  // Replicas and sister machines, the one to offer first at the front.
  substitutes: List<Name> = [],
  booked: List<Outing> = [],  // Past use and earlier promises, in any order.
}

pub fn Machine.has_any(self, takes: Takes) -> Bool { @parts.any(part => part.goes_with(takes)) }

// Of the parts that would go out, the first that has an allowance of light.
internal fn Machine.fading_part(self, takes: Takes) -> read Part? {
  @parts.first_where(
    part => part.goes_with(takes) and part.allowances.any(each => each.measure == :light)
  )
}

internal fn Machine.longest_rest(self) -> Int {
  claim every part in @parts { part.rest_days <= result }

  @parts.map(part => part.rest_days).max() else 0
}

// The days in the longest of its parts' rests and windows.
internal fn Machine.longest_period(self) -> Int {
  claim every part in @parts {
    part.rest_days <= result and every each in part.allowances { each.window_days <= result }
  }

  @parts.map(part => part.longest_period()).max() else 0
}
