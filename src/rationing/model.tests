// Compares the library with a slow model of the spec, on small museums drawn at random. The model
// works a day at a time, tries every outing, and calls none of the library's functions.
import random { Rng }
import ./collection { Collection }
import ./decision { Decision, Grant, Limit, Verdict }
import ./machine { Allowance, Machine, Name, Part }
import ./outing { Measure, Outing, Takes }
import ./request { Request, Requirement }
import ./span { Span }

const horizon = 60  // Every window that touches an outing ends before this day.

fn is_out(part: Part, outing: Outing, day: Int) -> Bool {
  outing.dates.first <= day <= outing.dates.last
    and outing.takes != (if part.is_paper { Takes.machine } else { Takes.papers })
}

fn used_in_window(outings: [Outing], part: Part, allowance: Allowance, end: Int) -> Int {
  var total = 0
  for outing in outings {
    for day in end - allowance.window_days + 1..=end {
      if not is_out(part, outing, day) { continue }
      total += match allowance.measure {
        :turns => outing.turns_per_day
        :light => outing.lux_hours_per_day
        :handling => outing.handling_minutes_per_day
        :travel =>
          [outing.dates.first, outing.dates.last].count(each => each == day) * outing.km_each_way
      }
    }
  }

  total
}

fn can_bear(machine: Machine, part: Part, outing: Outing) -> Bool {
  if not is_out(part, outing, outing.dates.first) { return true }
  for day in outing.dates.first - part.rest_days..=outing.dates.last + part.rest_days {
    if machine.booked.any(other => is_out(part, other, day)) { return false }
  }

  for allowance in part.allowances {
    for end in 0..horizon {
      added = used_in_window([outing], part, allowance, end)
      if added > 0
          and added + used_in_window(machine.booked, part, allowance, end) > allowance.limit {
        return false
      }
    }
  }

  true
}

// Every outing that the requester could use, with the best first.
fn choices(request: Request) -> List<Outing> {
  asked = request.outing
  fewest = request.min_turns_per_day else if asked.turns_per_day == 0 { 0 } else { 1 }
  var found = List<Outing>()
  for turns_per_day in reverse fewest..asked.turns_per_day + 1 {
    for last in reverse asked.dates.first + request.min_days - 1..asked.dates.last + 1 {
      found.push(Outing { ..asked, turns_per_day, dates: Span { ..asked.dates, last } })
    }
  }

  found
}

fn first_that_fits(machine: Machine, outings: [Outing]) -> Grant? {
  outing = try outings.first_where(each => machine.parts.all(part => can_bear(machine, part, each)))
  Grant { machine: machine.name, outing }
}

fn expected_grant(machines: Map<Name, Machine>, request: Request) -> Grant? {
  wanted = machines[request.machine]
  if first_that_fits(wanted, choices(request)) is some(grant) { return grant }
  if request.requires == :this_machine { return none }

  others = wanted.substitutes
    .map(name => machines[name])
    .filter(other => other.kind == :original or request.requires != :original)
    .filter(other => request.outing.takes != :papers or other.parts.any(part => part.is_paper))
  in_full = others.filter_map(other => first_that_fits(other, [request.outing]))
  in_part = others.filter_map(other => first_that_fits(other, choices(request)))
  (in_full + in_part).first()
}

// The part that's named really can't bear something that was asked for, and its figures are right.
fn expect_true_limit(machine: Machine, request: Request, limit: Limit) {
  part = machine.parts.first_where(each => each.name == limit.obstacle.part) else panic("no part")
  expect choices(request).any(outing => not can_bear(machine, part, outing))
  match limit.obstacle.cause {
    :rest(clash) => {
      expect clash.rest_days == part.rest_days
      expect machine.booked.any(
        each => each.dates == clash.other and is_out(part, each, each.dates.first)
      )
    }
    :allowance(short) => {
      expect part.allowances.has(short.allowance)
      expect short.used == used_in_window(machine.booked, part, short.allowance, short.window_end)
    }
  }
}

fn draw_outing(edit rng: Rng) -> Outing {
  first = rng.below(36)
  takes = Takes.all[rng.below(3)]
  Outing {
    dates: Span { first, last: first + rng.below(8) },
    takes,
    turns_per_day: if takes == :papers { 0 } else { rng.below(7) },
    lux_hours_per_day: rng.below(4),
    handling_minutes_per_day: rng.below(3),
    km_each_way: rng.below(3) * 4,
  }
}

fn draw_part(edit rng: Rng, name: Str, is_paper: Bool) -> Part {
  var allowances = List<Allowance>()
  for _ in 0..rng.below(4) {
    measure = Measure.all[rng.below(4)]
    if is_paper and measure == :turns { continue }
    allowances.push(Allowance { measure, limit: rng.below(16), window_days: 1 + rng.below(14) })
  }

  Part { name, is_paper, rest_days: rng.below(3), allowances }
}

// What's booked may overlap, and may already be beyond the allowances.
fn draw_machine(edit rng: Rng, name: Str, take substitutes: List<Name>) -> Machine {
  var parts: List<Part> = [draw_part(edit rng, "gear", false), draw_part(edit rng, "case", false)]
  if rng.below(3) > 0 { parts.push(draw_part(edit rng, "manual", true)) }
  rng.shuffle(edit substitutes)
  booked = List.filled_by(rng.below(3), _ => draw_outing(edit rng))
  Machine {
    name,
    kind: if rng.below(3) == 0 { :replica } else { :original },
    parts,
    substitutes,
    booked,
  }
}

fn draw_request(edit rng: Rng, id: Str, machine: Machine) -> Request {
  var outing = draw_outing(edit rng), requires = Requirement.all[rng.below(3)]
  if outing.takes == :papers and machine.parts.size == 2 { outing.takes = :everything }
  if requires == :original and machine.kind == :replica { requires = :any_machine }
  Request {
    id,
    rank: rng.below(3),
    purpose: :research,
    machine: machine.name,
    requires,
    outing,
    min_days: 1 + rng.below(outing.dates.last - outing.dates.first + 1),
    min_turns_per_day: if rng.below(2) == 0 { none } else { rng.below(outing.turns_per_day + 1) },
  }
}

fn compare_with_model(seed: u64) -> List<Decision> {
  var rng = random.new(seed)
  drawn = [
    draw_machine(edit rng, "a", ["b", "c"]),
    draw_machine(edit rng, "b", ["a", "c"]),
    draw_machine(edit rng, "c", []),
  ]
  requests = List.filled_by(8, i => draw_request(edit rng, "r{i}", drawn[i % 3]))
  var museum = Collection(drawn), machines = Map.of(drawn, each => (each.name, each))
  decisions = museum.allocate(requests)

  in_order = [0, 1, 2].flat_map(rank => requests.filter(request => request.rank == rank))
  expect decisions.map(decision => decision.request) == in_order
  for decision in decisions {
    request = decision.request
    expect decision.grant == expected_grant(machines, request)
    is_as_asked = decision.grant == Grant { machine: request.machine, outing: request.outing }
    expect decision.limits.first()?.machine == if is_as_asked { none } else { request.machine }
    for limit in decision.limits { expect_true_limit(machines[limit.machine], request, limit) }
    if decision.grant is some(grant) { machines[grant.machine].booked.push(grant.outing) }
  }

  decisions
}

test "decisions match the model's" (seed: u64) { _ = compare_with_model(seed) }

test "the museums that are drawn lead to every verdict, often" {
  var decisions = List<Decision>()
  for seed in 0..300 { decisions.append(compare_with_model(u64(seed))) }
  for verdict in Verdict.all {
    expect decisions.count(each => each.verdict() == verdict) >= 100
  }
}
