// The machines and their ledgers, and how the requests are shared among them.
import ./decision { Decision, Grant, Limit }
import ./explaining
import ./ledger { Ledger }
import ./machine { Machine, Name }
import ./moving
import ./offers
import ./outing { Outing }
import ./outlook { Outlook }
import ./request { Request }
import ./rules
import ./span { Span }
import ./windows

part fairness, priority, rebooking

pub type Collection { ledgers: Map<Text, Ledger> }
  claim every name, ledger in @ledgers { ledger.machine.name == name }
  // Each substitute is another of the machines.
  claim every name, ledger in @ledgers {
    every other in ledger.machine.substitutes { other != name and @ledgers.has(other) }
  }
  // No machine lists a substitute twice.
  claim every _, ledger in @ledgers { rules.are_distinct(ledger.machine.substitutes) }
  // No wear is lost: whatever is booked or granted is charged to at least one part.
  claim every _, ledger in @ledgers {
    every outing in ledger.machine.booked + ledger.granted {
      rules.is_charged(outing, ledger.machine)
    }
  }

// A mistake in the machines or the requests. A request that can't be met isn't a mistake.
pub type Mistake =
  | repeated_machine(Text)
  | repeated_part(machine: Text, part: Text)
  | no_parts(machine: Text)
  | uncharged_booking(machine: Text, dates: Span)
  | unknown_substitute(machine: Text, substitute: Text)
  | repeated_substitute(machine: Text, substitute: Text)
  | repeated_request(Text)
  | unknown_machine(request: Text, machine: Text)
  | no_papers(request: Text, machine: Text)
  | not_original(request: Text, machine: Text)
  | no_light(request: Text, machine: Text, part: Text)

pub Mistake is Shown {
  fn text(self) -> Text {
    match self {
      :repeated_machine(name) => "two machines are named {name}"
      :repeated_part(machine, part) => "machine {machine} has two parts named {part}"
      :no_parts(machine) => "machine {machine} needs at least one part that isn't a paper"
      :uncharged_booking(machine, dates) =>
        "machine {machine} has a booking of papers on {dates}, but has no papers"
      :unknown_substitute(machine, other) =>
        "machine {machine} lists {other}, which isn't another machine"
      :repeated_substitute(machine, other) =>
        "machine {machine} lists {other} twice as a substitute"
      :repeated_request(id) => "two requests have the id {id}"
      :unknown_machine(id, machine) => "request {id} is for {machine}, which isn't a machine"
      :no_papers(id, machine) => "request {id} is for the papers of {machine}, which has none"
      :not_original(id, machine) => "request {id} requires an original, but {machine} is a replica"
      :no_light(id, machine, part) => "request {id} is an exhibition with no light, but {part} of {machine} has an allowance of light"
    }
  }
}

pub fn Collection.new(machines: [Machine]) -> Collection fails Mistake {
  claim never panics
  claim succeeds == rules.is_museum(machines)

  // Each machine is kept as it's described, with all that's booked for it.
  claim if succeeds {
    every machine in machines {
      result.ledgers.get(machine.name) is some(ledger)
        and ledger.machine == machine
        and ledger.granted.is_empty()
    }
  }

  claim if succeeds {
    every _, ledger in result.ledgers { machines.has(ledger.machine) }
  }

  var ledgers = Map<Text, Ledger>()
  for at, machine in machines {
    invariant every each in machines[..at] {
      rules.has_valid_parts(each)
        and rules.has_valid_bookings(each)
        and ledgers.get(each.name) is some(ledger)
        and ledger.machine == each
        and ledger.granted.is_empty()
    }

    invariant every name, ledger in ledgers {
      ledger.machine.name == name and machines[..at].has(ledger.machine)
    }

    if ledgers.has(machine.name) { fail Mistake.repeated_machine(machine.name) }
    check_parts(machine)
    check_bookings(machine)
    ledgers[machine.name] = Ledger(machine)
  }

  for machine in machines {
    for other in machine.substitutes {
      if other == machine.name or not ledgers.has(other) {
        fail Mistake.unknown_substitute(machine.name, other)
      }
    }

    if first_repeat(machine.substitutes) is some(other) {
      fail Mistake.repeated_substitute(machine.name, other)
    }
  }

  Collection { ledgers }
}

// Decides the requests in order of rank, and returns the decisions in that order. Equal ranks keep
// the order that they're given in. Every grant and proposed substitute counts against later
// requests, in later calls too. If any request has a mistake, none is decided.
pub fn Collection.allocate(edit self, requests: [Request]) -> List<Decision> fails Mistake {
  // A tally could overflow only with trillions of outings, and `fullest` halves a run of days, so
  // it's never more than 23 calls deep.
  claim never panics except [windows.tally, windows.Windows.within, "deep recursion"]
  claim terminates

  claim succeeds == @can_decide(requests)
  claim if fails { identical(self, old self) }
  claim if succeeds { rules.is_ranking(result.map(each => each.request), requests) }

  claim if succeeds {
    every decision in result { @honors(decision) }
  }

  // No exhibition is given a part that has an allowance of light without being charged some.
  claim if succeeds {
    every decision in result { @charges_light(decision) }
  }

  // A request for a replica is never given an original.
  claim if succeeds {
    every decision in result { @spares_originals(decision) }
  }

  // Every grant is entered in its machine's ledger, whose claims then cover it, and nothing else
  // changes.
  claim if succeeds { @is_after(old self, result) }

  // Nobody is cut short or turned away unless a limit calls for it, and they're told which.
  claim if succeeds { (old self).are_fair_in_turn(result) }

  @check_requests(requests)
  var decisions = List<Decision>()
  ranked = by_rank(requests)
  for at, request in ranked {
    invariant decisions.map(each => each.request) == ranked[..at]
    invariant @is_after(old self, decisions)
    invariant every decision in decisions { @honors(decision) }
    invariant every decision in decisions { (old self).charges_light(decision) }
    invariant (old self).are_fair_in_turn(decisions)

    decision = @consider(request)
    if decision.grant is some(grant) { @book(grant) }
    decisions.push(decision)
  }

  decisions
}

fn by_rank(requests: [Request]) -> List<Request> {
  claim rules.is_ranking(result, requests)

  requests.sorted_by(each => each.rank)
}

// Prefers the machine that's asked for, even if moved or shortened, then the first substitute that
// can do all of the outing, and then the first that can do enough of it.
fn Collection.consider(self, request: Request) -> Decision {
  proved require @will_do(request.machine, request)
  claim result.request == request and @honors(result) and @has_room(result)
  claim @is_fair(result)

  wanted = @ledger(request.machine)
  own = decide_with(wanted, request)
  if own.grant is not none { return own }

  names = wanted.machine.substitutes
  var tried = List<Decision>()
  for at, name in names {
    invariant every each in tried {
      any done in names[..at] { @is_offer(each, done, request) }
    }

    invariant every done in names[..at] {
      if @will_do(done, request) {
        any each in tried { @is_offer(each, done, request) }
      }
    }

    invariant tried.first_where(each => each.is_in_full())?.grant?.machine
      == names[..at].first_where(each => @can_serve_in_full(each, request))
    invariant tried.first_where(each => each.grant is not none)?.grant?.machine
      == names[..at].first_where(each => @can_serve(each, request))

    if @is_suitable(name, request) { tried.push(decide_with(@ledger(name), request)) }
  }

  chosen = tried.first_where(each => each.is_in_full())
    else tried.first_where(each => each.grant is not none)
  spec own_offer = own
  if chosen is some(proposal) {
    decision = Decision { ..proposal, limits: own.limits + proposal.limits }
    proof proposal_is_explained(self, own_offer, proposal, decision)
    decision
  } else {
    decision = Decision { ..own, limits: own.limits + tried.flat_map(each => each.limits) }
    proof refusal_is_explained(self, own_offer, tried, decision)
    decision
  }
}

// Whether the request may be given this machine.
fn Collection.is_suitable(self, name: Name, request: Request) -> Bool {
  proved require @ledgers.has(name), @ledgers.has(request.machine)
  claim result == @will_do(name, request)

  machine = @ledger(name).machine
  request.accepts(machine)
    and machine.has_any(request.outing.takes)
    and (machine.kind == :replica or @ledger(request.machine).machine.kind == :original)
}

// What the decision would be if this were the only machine.
fn decide_with(ledger: Ledger, request: Request) -> Decision {
  claim is_offer_of(result, ledger, request)

  machine = ledger.machine.name
  var outlook = Outlook(ledger, request.possible_dates())
  best = moving.best_fit(edit outlook, request)
  Decision {
    request,
    grant: best.map(outing => Grant { machine, outing }),
    limits: explaining.limits(edit outlook, request, best)
      .map(obstacle => Limit { machine, obstacle }),
  }
}

fn Collection.book(edit self, grant: Grant) {
  proved require @ledgers.get(grant.machine) is some(target)
    and target.fits(grant.outing)
    and rules.is_charged(grant.outing, target.machine)

  edit ledger = @ledgers.get(grant.machine) else panic("a grant names one of the machines")
  ledger.grant(grant.outing)
}

fn Collection.ledger(self, name: Str) -> read Ledger {
  proved require @ledgers.has(name)

  @ledgers.get(name) else panic("every name has been checked")
}

// Outings are kept apart part by part, so a machine with no parts could be lent twice at once.
fn check_parts(machine: Machine) {
  claim succeeds == rules.has_valid_parts(machine)

  if not machine.has_any(:machine) { fail Mistake.no_parts(machine.name) }
  if first_repeat(machine.parts.map(part => part.name)) is some(name) {
    fail Mistake.repeated_part(machine.name, name)
  }
}

// A booking that takes no part would lose its wear. Only one of papers can, since every machine has
// a part that isn't one.
fn check_bookings(machine: Machine) {
  proved require rules.has_valid_parts(machine)
  claim succeeds == rules.has_valid_bookings(machine)

  if machine.has_any(:papers) { return }
  if machine.booked.first_where(outing => outing.takes == :papers) is some(booking) {
    fail Mistake.uncharged_booking(machine.name, booking.dates)
  }
}

fn Collection.check_requests(self, requests: [Request]) {
  claim succeeds == @can_decide(requests)

  if first_repeat(requests.map(request => request.id)) is some(id) {
    fail Mistake.repeated_request(id)
  }

  for request in requests {
    wanted =
      @ledgers.get(request.machine) else fail Mistake.unknown_machine(request.id, request.machine)
    if not request.accepts(wanted.machine) {
      fail Mistake.not_original(request.id, request.machine)
    }

    if not wanted.machine.has_any(request.outing.takes) {
      fail Mistake.no_papers(request.id, request.machine)
    }

    @check_light(request)
  }
}

// Whatever is on show is lit, so light that's left out would fade a part without being charged.
fn Collection.check_light(self, request: Request) {
  proved require @will_do(request.machine, request)
  claim fails == @lacks_light(request)

  if request.purpose != :exhibition or request.outing.lux_hours_per_day > 0 { return }
  for name in [request.machine] + @ledger(request.machine).machine.substitutes {
    if @ledger(name).machine.fading_part(request.outing.takes) is some(part)
        and @is_suitable(name, request) {
      fail Mistake.no_light(request.id, name, part.name)
    }
  }
}

fn first_repeat(names: [Text]) -> Text? {
  claim (result is none) == rules.are_distinct(names)

  var seen = Set<Text>()
  for name in names {
    if not seen.add(name) { return name }
  }

  none
}
