// The machines and their ledgers, and how the requests are shared among them.
import ./decision { Decision, Grant, Limit }
import ./explaining
import ./ledger { Ledger }
import ./machine { Machine, Name }
import ./moving
import ./offers
import ./outing { Outing }
import ./outlook { Outlook }
import ./request { Request }
import ./rules
import ./span { Span }
import ./windows

part mistakes, fairness, priority, rebooking

pub type Collection { ledgers: Map<Text, Ledger> }
  claim every name, ledger in @ledgers { ledger.machine.name == name }
  // Each substitute is another of the machines.
  claim every name, ledger in @ledgers {
    every other in ledger.machine.substitutes { other != name and @ledgers.has(other) }
  }
  // No machine lists a substitute twice.
  claim every _, ledger in @ledgers { rules.are_distinct(ledger.machine.substitutes) }
  // No wear is lost: whatever is booked or granted is charged to at least one part.
  claim every _, ledger in @ledgers {
    every outing in ledger.machine.booked + ledger.granted {
      rules.is_charged(outing, ledger.machine)
    }
  }

pub fn Collection.new(machines: [Machine]) -> Collection fails Mistake {
  claim never panics
  claim succeeds == rules.is_museum(machines)

  // Each machine is kept as it's described, with all that's booked for it.
  claim if succeeds {
    every machine in machines {
      result.ledgers.get(machine.name) is some(ledger)
        and ledger.machine == machine
        and ledger.granted.is_empty()
    }
  }

  claim if succeeds {
    every _, ledger in result.ledgers { machines.has(ledger.machine) }
  }

  var ledgers = Map<Text, Ledger>()
  for at, machine in machines {
    invariant every each in machines[..at] {
      rules.has_valid_parts(each)
        and rules.has_valid_bookings(each)
        and ledgers.get(each.name) is some(ledger)
        and ledger.machine == each
        and ledger.granted.is_empty()
    }

    invariant every name, ledger in ledgers {
      ledger.machine.name == name and machines[..at].has(ledger.machine)
    }

    check_name(machine, ledgers)
    check_parts(machine)
    check_bookings(machine)
    ledgers[machine.name] = Ledger(machine)
  }

  for machine in machines { check_substitutes(machine, ledgers) }
  Collection { ledgers }
}

// Decides the requests in order of rank, and returns the decisions in that order. Equal ranks keep
// the order that they're given in. Every grant and proposed substitute counts against later
// requests, in later calls too. If any request has a mistake, none is decided.
pub fn Collection.allocate(edit self, requests: [Request]) -> List<Decision> fails Mistake {
  // A tally could overflow only with trillions of outings, and `fullest` halves a run of days, so
  // it's never more than 23 calls deep.
  claim never panics except [windows.tally, windows.Windows.within, "deep recursion"]
  claim terminates

  claim succeeds == @can_decide(requests)
  claim if fails { identical(self, old self) }
  claim if succeeds { rules.is_ranking(result.map(each => each.request), requests) }

  claim if succeeds {
    every decision in result { @honors(decision) }
  }

  // No exhibition is given a part that has an allowance of light without being charged some.
  claim if succeeds {
    every decision in result { @charges_light(decision) }
  }

  // A request for a replica is never given an original.
  claim if succeeds {
    every decision in result { @spares_originals(decision) }
  }

  // Every grant is entered in its machine's ledger, whose claims then cover it, and nothing else
  // changes.
  claim if succeeds { @is_after(old self, result) }

  // Nobody is cut short or turned away unless a limit calls for it, and they're told which.
  claim if succeeds { (old self).are_fair_in_turn(result) }

  @check_requests(requests)
  var decisions = List<Decision>()
  ranked = by_rank(requests)
  for at, request in ranked {
    invariant decisions.map(each => each.request) == ranked[..at]
    invariant @is_after(old self, decisions)
    invariant every decision in decisions { @honors(decision) }
    invariant every decision in decisions { (old self).charges_light(decision) }
    invariant (old self).are_fair_in_turn(decisions)

    decision = @consider(request)
    if decision.grant is some(grant) { @book(grant) }
    decisions.push(decision)
  }

  decisions
}

fn by_rank(requests: [Request]) -> List<Request> {
  claim rules.is_ranking(result, requests)

  requests.sorted_by(each => each.rank)
}

// Prefers the machine that's asked for, even if moved or shortened, then the first substitute that
// can do all of the outing, and then the first that can do enough of it.
fn Collection.consider(self, request: Request) -> Decision {
  proved require @will_do(request.machine, request)
  claim result.request == request and @honors(result) and @has_room(result)
  claim @is_fair(result)

  wanted = @ledger(request.machine)
  own = decide_with(wanted, request)
  if own.grant is not none { return own }

  names = wanted.machine.substitutes
  var tried = List<Decision>()
  for at, name in names {
    invariant every each in tried {
      any done in names[..at] { @is_offer(each, done, request) }
    }

    invariant every done in names[..at] {
      if @will_do(done, request) {
        any each in tried { @is_offer(each, done, request) }
      }
    }

    invariant tried.first_where(each => each.is_in_full())?.grant?.machine
      == names[..at].first_where(each => @can_serve_in_full(each, request))
    invariant tried.first_where(each => each.grant is not none)?.grant?.machine
      == names[..at].first_where(each => @can_serve(each, request))

    if @is_suitable(name, request) { tried.push(decide_with(@ledger(name), request)) }
  }

  chosen = tried.first_where(each => each.is_in_full())
    else tried.first_where(each => each.grant is not none)
  spec own_offer = own
  if chosen is some(proposal) {
    decision = Decision { ..proposal, limits: own.limits + proposal.limits }
    proof proposal_is_explained(self, own_offer, proposal, decision)
    decision
  } else {
    decision = Decision { ..own, limits: own.limits + tried.flat_map(each => each.limits) }
    proof refusal_is_explained(self, own_offer, tried, decision)
    decision
  }
}

// Whether the request may be given this machine.
fn Collection.is_suitable(self, name: Name, request: Request) -> Bool {
  proved require @ledgers.has(name), @ledgers.has(request.machine)
  claim result == @will_do(name, request)

  machine = @ledger(name).machine
  request.accepts(machine)
    and machine.has_any(request.outing.takes)
    and (machine.kind == :replica or @ledger(request.machine).machine.kind == :original)
}

// What the decision would be if this were the only machine.
fn decide_with(ledger: Ledger, request: Request) -> Decision {
  claim is_offer_of(result, ledger, request)

  machine = ledger.machine.name
  var outlook = Outlook(ledger, request.possible_dates())
  best = moving.best_fit(edit outlook, request)
  Decision {
    request,
    grant: best.map(outing => Grant { machine, outing }),
    limits: explaining.limits(edit outlook, request, best)
      .map(obstacle => Limit { machine, obstacle }),
  }
}

fn Collection.book(edit self, grant: Grant) {
  proved require @ledgers.get(grant.machine) is some(target)
    and target.fits(grant.outing)
    and rules.is_charged(grant.outing, target.machine)

  edit ledger = @ledgers.get(grant.machine) else panic("a grant names one of the machines")
  ledger.grant(grant.outing)
}

fn Collection.ledger(self, name: Str) -> read Ledger {
  proved require @ledgers.has(name)

  @ledgers.get(name) else panic("every name has been checked")
}
