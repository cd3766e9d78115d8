// The library's front door. Make a Collection of the machines, and have it `allocate` the requests.
import ./decision { Decision, Grant, Limit }
import ./ledger { Ledger }
import ./machine { Machine }
import ./request { Request }
import ./shortening

pub type Collection { ledgers: Map<Text, Ledger> }

// A mistake in the machines or the requests. A request that can't be met isn't a mistake.
pub type Mistake =
  | repeated_machine(Text)
  | repeated_part(machine: Text, part: Text)
  | no_parts(machine: Text)
  | unknown_substitute(machine: Text, substitute: Text)
  | repeated_request(Text)
  | unknown_machine(request: Text, machine: Text)
  | no_papers(request: Text, machine: Text)
  | not_original(request: Text, machine: Text)

pub Mistake is Shown {
  fn text(self) -> Text {
    match self {
      :repeated_machine(name) => "two machines are named {name}"
      :repeated_part(machine, part) => "machine {machine} has two parts named {part}"
      :no_parts(machine) => "machine {machine} needs at least one part that isn't a paper"
      :unknown_substitute(machine, other) =>
        "machine {machine} lists {other}, which isn't another machine"
      :repeated_request(id) => "two requests have the id {id}"
      :unknown_machine(id, machine) => "request {id} is for {machine}, which isn't a machine"
      :no_papers(id, machine) => "request {id} is for the papers of {machine}, which has none"
      :not_original(id, machine) => "request {id} requires an original, but {machine} is a replica"
    }
  }
}

pub fn Collection.new(machines: [Machine]) -> Collection {
  var ledgers = Map<Text, Ledger>()
  for machine in machines {
    if ledgers.has(machine.name) { fail Mistake.repeated_machine(machine.name) }
    check_parts(machine)
    ledgers[machine.name] = Ledger(machine)
  }

  for machine in machines {
    for other in machine.substitutes {
      if other == machine.name or not ledgers.has(other) {
        fail Mistake.unknown_substitute(machine.name, other)
      }
    }
  }

  Collection { ledgers }
}

// Decides the requests in order of rank, and returns the decisions in that order. Equal ranks keep
// the order that they're given in. Every grant and proposed substitute counts against later
// requests, in later calls too. If any request has a mistake, none is decided.
pub fn Collection.allocate(edit self, requests: [Request]) -> List<Decision> {
  @check_requests(requests)
  var decisions = List<Decision>()
  for request in requests.sorted_by(each => each.rank) {
    decision = @consider(request)
    if decision.grant is some(grant) { @book(grant) }
    decisions.push(decision)
  }

  decisions
}

// Prefers the machine that's asked for, even if shortened, then the first substitute that can do
// all of the outing, and then the first that can do enough of it.
fn Collection.consider(self, request: Request) -> Decision {
  wanted = @ledger(request.machine)
  own = decide_with(wanted, request)
  if own.grant is not none { return own }

  var tried = List<Decision>()
  for name in wanted.machine.substitutes {
    other = @ledger(name)
    if request.accepts(other.machine) and other.machine.has_any(request.outing.takes) {
      tried.push(decide_with(other, request))
    }
  }

  chosen = tried.first_where(each => each.grant?.outing == request.outing)
    else tried.first_where(each => each.grant is not none)
  if chosen is some(proposal) {
    Decision { ..proposal, limits: own.limits + proposal.limits }
  } else {
    Decision { ..own, limits: own.limits + tried.flat_map(each => each.limits) }
  }
}

// What the decision would be if this were the only machine.
fn decide_with(ledger: Ledger, request: Request) -> Decision {
  machine = ledger.machine.name
  best = shortening.best_fit(ledger, request)
  Decision {
    request,
    grant: best.map(outing => Grant { machine, outing }),
    limits: shortening.limits(ledger, request, best).map(obstacle => Limit { machine, obstacle }),
  }
}

fn Collection.book(edit self, grant: Grant) {
  edit ledger = @ledgers.get(grant.machine) else panic("a grant names one of the machines")
  if ledger.grant(grant.outing) is not none { panic("the best fit fits") }
}

fn Collection.ledger(self, name: Str) -> read Ledger {
  @ledgers.get(name) else panic("every name has been checked")
}

// Outings are kept apart part by part, so a machine with no parts could be lent twice at once.
fn check_parts(machine: Machine) {
  if not machine.has_any(:machine) { fail Mistake.no_parts(machine.name) }
  if first_repeat(machine.parts.map(part => part.name)) is some(name) {
    fail Mistake.repeated_part(machine.name, name)
  }
}

fn Collection.check_requests(self, requests: [Request]) {
  if first_repeat(requests.map(request => request.id)) is some(id) {
    fail Mistake.repeated_request(id)
  }

  for request in requests {
    wanted =
      @ledgers.get(request.machine) else fail Mistake.unknown_machine(request.id, request.machine)
    if not request.accepts(wanted.machine) {
      fail Mistake.not_original(request.id, request.machine)
    }

    if not wanted.machine.has_any(request.outing.takes) {
      fail Mistake.no_papers(request.id, request.machine)
    }
  }
}

fn first_repeat(names: [Text]) -> Text? {
  var seen = Set<Text>()
  for name in names {
    if not seen.add(name) { return name }
  }

  none
}
