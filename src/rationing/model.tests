// Compares the library with a slow model of the spec, on small museums drawn at random. The model
// works a day at a time, tries every outing, and calls none of the library's functions.
import random { Rng }
import ./collection { Collection }
import ./decision { Decision, Grant, Limit, Verdict }
import ./machine { Allowance, Machine, Name, Part }
import ./obstacle { Cause, Clash, Obstacle, Shortfall }
import ./outing { Measure, Outing, Takes }
import ./request { Request, Requirement }
import ./span { Span }

const horizon = 64  // Every window that touches an outing ends before this day.

fn is_out(part: Part, outing: Outing, day: Int) -> Bool {
  outing.dates.first <= day <= outing.dates.last
    and outing.takes != (if part.is_paper { Takes.machine } else { Takes.papers })
}

fn used_in_window(outings: [Outing], part: Part, allowance: Allowance, end: Int) -> Int {
  var total = 0
  for outing in outings {
    for day in end - allowance.window_days + 1..=end {
      if not is_out(part, outing, day) { continue }
      total += match allowance.measure {
        :turns => outing.turns_per_day
        :light => outing.lux_hours_per_day
        :handling => outing.handling_minutes_per_day
        :travel =>
          [outing.dates.first, outing.dates.last].count(each => each == day) * outing.km_each_way
      }
    }
  }

  total
}

// All that keeps the part from the outing: its rest by date, and then each allowance, with the
// fullest window first and then by date.
fn causes(machine: Machine, part: Part, outing: Outing) -> List<Cause> {
  var found = List<Cause>()
  if not is_out(part, outing, outing.dates.first) { return found }
  for other in machine.booked.sorted_by(each => (each.dates.first, each.dates.last)) {
    for day in outing.dates.first - part.rest_days..=outing.dates.last + part.rest_days {
      if is_out(part, other, day) {
        found.push(:rest(Clash { other: other.dates, rest_days: part.rest_days }))
      }
    }
  }

  for allowance in part.allowances {
    var overdrawn = List<Shortfall>()
    for window_end in 0..horizon {
      added = used_in_window([outing], part, allowance, window_end)
      if added == 0 { continue }
      used = used_in_window(machine.booked, part, allowance, window_end)
      if used + added > allowance.limit {
        overdrawn.push(Shortfall { allowance, window_end, used })
      }
    }

    for short in overdrawn.sorted_by(each => -each.used) { found.push(:allowance(short)) }
  }

  found
}

fn first_limit(machine: Machine, outing: Outing) -> Limit? {
  for part in machine.parts {
    if causes(machine, part, outing).first() is some(cause) {
      return Limit { machine: machine.name, obstacle: Obstacle { part: part.name, cause } }
    }
  }

  none
}

fn length(outing: Outing) -> Int { outing.dates.last - outing.dates.first + 1 }

// Every outing that the requester could use, with the best first.
fn choices(request: Request) -> List<Outing> {
  asked = request.outing
  fewest = request.min_turns_per_day else if asked.turns_per_day == 0 { 0 } else { 1 }
  allowed = request.may_start else Span { first: asked.dates.first, last: asked.dates.first }
  var starts = List<Int>()
  for distance in 0..horizon {
    for first in [asked.dates.first - distance, asked.dates.first + distance] {
      if allowed.first <= first <= allowed.last { starts.push_unique(first) }
    }
  }

  var found = List<Outing>()
  for turns_per_day in reverse fewest..asked.turns_per_day + 1 {
    for days in reverse request.min_days..length(asked) + 1 {
      for first in starts {
        found.push(Outing { ..asked, turns_per_day, dates: Span { first, last: first + days - 1 } })
      }
    }
  }

  found
}

fn stops(limit: Limit, machine: Machine, outing: Outing) -> Bool {
  part = machine.parts.first_where(each => each.name == limit.obstacle.part) else return false
  :any_window(allowance) =
    limit.obstacle.cause else return causes(machine, part, outing).has(limit.obstacle.cause)
  if not part.allowances.has(allowance) { return false }
  for end in 0..horizon {
    if used_in_window([outing], part, allowance, end) > allowance.limit { return true }
  }

  false
}

fn stop_all(limits: [Limit], machine: Machine, outings: [Outing]) -> Bool {
  outings.all(outing => limits.any(limit => stops(limit, machine, outing)))
}

// Goes through the denied outings, which have the longest first. Each that isn't yet accounted for
// adds its first limit at the front, and the limits that are then to spare are dropped.
fn limits_for(machine: Machine, denied: [Outing]) -> List<Limit> {
  var found = List<Limit>()
  for at, outing in denied {
    if stop_all(found, machine, [outing]) { continue }
    found.insert(0, first_limit(machine, outing) else panic("it was denied"))
    while found.size > 1 and stop_all(found[..1] + found[2..], machine, denied[..at]) {
      _ = found.remove(1)
    }
  }

  for at in 0..found.size {
    expect not stop_all(found[..at] + found[at + 1..], machine, denied)
  }

  found
}

fn has_leeway(request: Request) -> Bool { request.may_start?.first != request.may_start?.last }

fn drop_spares(limits: [Limit], machine: Machine, denied: [Outing]) -> List<Limit> {
  var kept = copy limits
  for limit in limits {
    others = kept.filter(each => each != limit)
    if stop_all(others, machine, denied) { kept = others }
  }

  kept
}

// What the limit would be with no date, if it ends "and other outings use 0".
fn undated(limit: Limit) -> Limit? {
  :allowance(short) = limit.obstacle.cause else return none
  if short.used != 0 { return none }
  Limit { ..limit, obstacle: Obstacle { ..limit.obstacle, cause: :any_window(short.allowance) } }
}

fn say_once(limits: [Limit]) -> List<Limit> {
  var said = List<Limit>()
  for limit in limits {
    if undated(limit) is some(general) and limits.count(each => undated(each) == general) >= 2 {
      said.push_unique(general)
    } else {
      said.push(limit)
    }
  }

  said
}

// The limits of a request that can move, by the six steps in NOTES.md. `better` has the best
// first.
fn limits_with_leeway(machine: Machine, better: [Outing]) -> List<Limit> {
  denied = better
    .filter(each => better.last_where(other => other.dates == each.dates) == each)
    .sorted_by(each => (-each.dates.first, each.turns_per_day, each.dates.last))
  var found = List<Limit>()
  for outing in denied {
    if stop_all(found, machine, [outing]) { continue }
    found.push(first_limit(machine, outing) else panic("it was denied"))
  }

  found.sort_by(limit => match limit.obstacle.cause {
    :rest(clash) => clash.other.first
    :allowance(short) => short.window_end
    :any_window(_) => panic("a first limit has a date")
  })

  drop_spares(say_once(drop_spares(found, machine, denied)), machine, denied)
}

// What the machine can offer. If the request can't move, the limits are what stops more days and
// then more turns or, with no offer, what stops every length with the fewest turns that are of use.
fn offer(machine: Machine, request: Request) -> Decision {
  usable = choices(request)
  best = usable.first_where(each => first_limit(machine, each) is none)
  limits = if has_leeway(request) {
    limits_with_leeway(machine, usable[..usable.find_where(each => each == best) else usable.size])
  } else if best is some(outing) {
    turns = outing.turns_per_day
    last = outing.dates.last
    longer = usable.filter(each => each.turns_per_day == turns and each.dates.last > last)
    harder = usable.filter(each => each.turns_per_day == turns + 1 and each.dates.last <= last)
    for_days = limits_for(machine, longer)
    for_days + limits_for(machine, harder).filter(limit => not for_days.has(limit))
  } else {
    limits_for(machine, usable.filter(each => each.turns_per_day == usable.last()?.turns_per_day))
  }

  Decision { request, grant: best.map(outing => Grant { machine: machine.name, outing }), limits }
}

fn expected_decision(machines: Map<Name, Machine>, request: Request) -> Decision {
  wanted = machines[request.machine]
  own = offer(wanted, request)
  if own.grant is not none or request.requires == :this_machine { return own }

  offers = wanted.substitutes
    .map(name => machines[name])
    .filter(other => other.kind == :original or request.requires != :original)
    .filter(other => other.kind == :replica or wanted.kind == :original)
    .filter(other => request.outing.takes != :papers or other.parts.any(part => part.is_paper))
    .map(other => offer(other, request))
  in_full = offers.filter(
    each => each.grant is some(grant)
      and length(grant.outing) == length(request.outing)
      and grant.outing.turns_per_day == request.outing.turns_per_day
  )
  in_part = offers.filter(each => each.grant is not none)
  if (in_full + in_part).first() is some(chosen) {
    return Decision { request, grant: chosen.grant, limits: own.limits + chosen.limits }
  }

  Decision { request, grant: none, limits: own.limits + offers.flat_map(each => each.limits) }
}

// An outing of only papers is a mistake if there are none, whether it's booked or asked for.
fn draw_outing(edit rng: Rng, parts: [Part]) -> Outing {
  first = rng.below(36)
  var takes = Takes.all[rng.below(3)]
  if takes == :papers and not parts.any(part => part.is_paper) { takes = :everything }
  Outing {
    dates: Span { first, last: first + rng.below(8) },
    takes,
    turns_per_day: if takes == :papers { 0 } else { rng.below(7) },
    lux_hours_per_day: rng.below(4),
    handling_minutes_per_day: rng.below(3),
    km_each_way: rng.below(3) * 4,
  }
}

fn draw_part(edit rng: Rng, name: Str, is_paper: Bool) -> Part {
  var allowances = List<Allowance>()
  for _ in 0..rng.below(4) {
    measure = Measure.all[rng.below(4)]
    if is_paper and measure == :turns { continue }
    allowances.push(Allowance { measure, limit: rng.below(16), window_days: 1 + rng.below(14) })
  }

  Part { name, is_paper, rest_days: rng.below(3), allowances }
}

// What's booked may overlap, and may already be beyond the allowances.
fn draw_machine(edit rng: Rng, name: Str, take substitutes: List<Name>) -> Machine {
  var parts: List<Part> = [draw_part(edit rng, "gear", false), draw_part(edit rng, "case", false)]
  if rng.below(3) > 0 { parts.push(draw_part(edit rng, "manual", true)) }
  rng.shuffle(edit substitutes)
  booked = List.filled_by(rng.below(3), _ => draw_outing(edit rng, parts))
  Machine {
    name,
    kind: if rng.below(3) == 0 { :replica } else { :original },
    parts,
    substitutes,
    booked,
  }
}

fn draw_request(edit rng: Rng, id: Str, machine: Machine) -> Request {
  outing = draw_outing(edit rng, machine.parts)
  var requires = Requirement.all[rng.below(3)]
  if requires == :original and machine.kind == :replica { requires = :any_machine }
  first = outing.dates.first
  leeway = Span { first: max(0, first - rng.below(6)), last: first + rng.below(6) }
  Request {
    id,
    rank: rng.below(3),
    purpose: :research,
    machine: machine.name,
    requires,
    outing,
    may_start: if rng.below(2) == 0 { none } else { leeway },
    min_days: 1 + rng.below(outing.dates.last - outing.dates.first + 1),
    min_turns_per_day: if rng.below(2) == 0 { none } else { rng.below(outing.turns_per_day + 1) },
  }
}

fn draw_museum(edit rng: Rng) -> (List<Machine>, List<Request>) {
  machines: List<Machine> = [
    draw_machine(edit rng, "a", ["b", "c"]),
    draw_machine(edit rng, "b", ["a", "c"]),
    draw_machine(edit rng, "c", []),
  ]
  requests = List.filled_by(8, i => draw_request(edit rng, "r{i}", machines[i % 3]))
  (machines, requests)
}

type CallSize = Int where 1 <= it <= 8

fn compare_with_model(seed: u64, requests_per_call: CallSize = 8) -> List<Decision> {
  var rng = random.new(seed)
  (drawn, requests) = draw_museum(edit rng)
  var museum = Collection(drawn), machines = Map.of(drawn, each => (each.name, each))
  var decisions = List<Decision>(), in_order = List<Request>()
  for call in requests.chunks(requests_per_call) {
    decisions.append(museum.allocate(call))
    in_order.append([0, 1, 2].flat_map(rank => call.filter(request => request.rank == rank)))
  }

  expect decisions.map(decision => decision.request) == in_order
  for decision in decisions {
    expect decision == expected_decision(machines, decision.request)
    if decision.grant is some(grant) { machines[grant.machine].booked.push(grant.outing) }
  }

  decisions
}

test "decisions match the model's" (seed: u64) { _ = compare_with_model(seed) }

test "decisions match the model's over several calls" (seed: u64, requests_per_call: CallSize) {
  _ = compare_with_model(seed, requests_per_call)
}

fn decide_afresh(machines: [Machine], requests: [Request]) -> List<Decision> {
  var museum = Collection(machines)
  museum.allocate(requests)
}

test "adding or removing a request leaves each decision above it as it was" (seed: u64) {
  var rng = random.new(seed)
  (machines, requests) = draw_museum(edit rng)
  with_it = decide_afresh(machines, requests)
  for at, extra in requests {
    without_it = decide_afresh(machines, requests[..at] + requests[at + 1..])
    above = requests[..at].filter(each => each.rank <= extra.rank)
      + requests[at + 1..].filter(each => each.rank < extra.rank)
    kept = with_it.filter(each => above.has(each.request))
    expect kept.size == above.size
    expect kept == without_it.filter(each => above.has(each.request))
  }
}

test "all that's given can be booked on the machine that was given" (
  seed: u64,
  requests_per_call: CallSize,
) {
  var rng = random.new(seed)
  (drawn, requests) = draw_museum(edit rng)
  var museum = Collection(drawn), machines = Map.of(drawn, each => (each.name, each))
  for call in requests.chunks(requests_per_call) {
    for decision in museum.allocate(call) {
      if decision.grant is some(grant) { machines[grant.machine].booked.push(grant.outing) }
    }
  }

  // The bookings are accepted, and count just as the grants do.
  expect decide_afresh(machines.values(), requests) == museum.allocate(requests)
}

// The search goes from one obstacle to the next, so this also keeps the order from lengthening it.
test "the order of the bookings changes no decision, and no limit" (seed: u64) {
  var rng = random.new(seed)
  (drawn, requests) = draw_museum(edit rng)
  var machines = copy drawn
  for edit machine in machines {
    machine.booked.append(List.filled_by(4, _ => draw_outing(edit rng, machine.parts)))
  }

  as_drawn = decide_afresh(machines, requests)
  for edit machine in machines { rng.shuffle(edit machine.booked) }
  expect decide_afresh(machines, requests) == as_drawn
}

// The machine without the allowances and the rest of the parts that the limits don't name.
fn with_named_parts(machine: Machine, limits: [Limit]) -> Machine {
  parts = machine.parts.map(part => if limits.any(limit => limit.obstacle.part == part.name) {
    part
  } else {
    Part { name: part.name, is_paper: part.is_paper }
  })

  Machine { ..machine, parts }
}

test "lifting the limits of every part that isn't named would give nothing more" (seed: u64) {
  var rng = random.new(seed)
  for _ in 0..20 {
    machine = draw_machine(edit rng, "a", [])
    request = draw_request(edit rng, "r", machine)
    decision = decide_afresh([machine], [request])[0]
    lifted = with_named_parts(machine, decision.limits)
    expect decide_afresh([lifted], [request])[0].grant == decision.grant
  }
}

// This doesn't depend on the rule that chooses among windows.
test "whoever is refused by an allowance can have the room that its limit shows" (seed: u64) {
  var rng = random.new(seed)
  for _ in 0..20 {
    allowance = Allowance { measure: :turns, limit: rng.below(60), window_days: 1 + rng.below(40) }
    parts: List<Part> = [Part { name: "gear", allowances: [allowance] }]
    booked = List.filled_by(4, _ => draw_outing(edit rng, parts))
    machine = Machine { name: "a", kind: :original, parts, booked }
    outing = Outing { ..draw_outing(edit rng, parts), turns_per_day: 1 + rng.below(40) }
    request = Request {
      id: "r",
      rank: 1,
      purpose: :research,
      machine: "a",
      outing,
      min_days: length(outing),
      min_turns_per_day: outing.turns_per_day,
    }

    [limit] = decide_afresh([machine], [request])[0].limits else continue
    :allowance(short) = limit.obstacle.cause else continue
    turns_per_day = Int(allowance.limit - short.used) / length(outing)
    if turns_per_day <= 0 { continue }
    modest = Request {
      ..request,
      outing: Outing { ..outing, turns_per_day },
      min_turns_per_day: none,
    }

    expect decide_afresh([machine], [modest])[0].verdict() == :granted
  }
}

// This doesn't depend on the rule that chooses among the sets that would do.
test "if a request can move, its limits rule out all that's better, with none to spare" (
  seed: u64,
) {
  var rng = random.new(seed)
  for _ in 0..10 {
    var machine = draw_machine(edit rng, "a", [])
    machine.booked.append(List.filled_by(rng.below(3), _ => draw_outing(edit rng, machine.parts)))
    request = draw_request(edit rng, "r", machine)
    if not has_leeway(request) { continue }
    decision = decide_afresh([machine], [request])[0]
    usable = choices(request)
    better = usable[..usable.find_where(each => each == decision.grant?.outing) else usable.size]
    limits = decision.limits
    expect stop_all(limits, machine, better)
    for at in 0..limits.size {
      expect not stop_all(limits[..at] + limits[at + 1..], machine, better)
    }
  }
}

// The museums above seldom move an outing past two obstacles, as that takes more leeway.
test "long moves through a crowded diary match the model's" {
  set_time_limit(120s)
  var rng = random.new(1), moves_with_several_limits = 0
  for _ in 0..500 {
    var machine = draw_machine(edit rng, "a", [])
    machine.booked.append(List.filled_by(3, _ => draw_outing(edit rng, machine.parts)))
    request = Request {
      ..draw_request(edit rng, "r", machine),
      may_start: Span { first: 0, last: 40 },
    }

    decision = decide_afresh([machine], [request])[0]
    expect decision == offer(machine, request)
    if decision.verdict() == :moved and decision.limits.size > 1 { moves_with_several_limits += 1 }
  }

  expect moves_with_several_limits >= 20
}

test "the museums that are drawn lead to every verdict, often" {
  set_time_limit(120s)
  var decisions = List<Decision>()
  for seed in 0..900 { decisions.append(compare_with_model(u64(seed))) }
  for verdict in Verdict.all {
    expect decisions.count(each => each.verdict() == verdict) >= 100
  }

  for measure in Measure.all {
    expect decisions
        .flat_map(each => each.limits)
        .count(
          limit => limit.obstacle.cause is :any_window(allowance) and allowance.measure == measure
        )
      >= 20
  }

  // The order of limits is only tested by decisions that have two different ones.
  for verdict in [Verdict.shortened, :substituted, :refused] {
    expect decisions.count(
      each => each.verdict() == verdict and each.limits.first() != each.limits.last()
    ) >= 20
  }
}
