// Finds the first mistake in the machines or the requests, before anything is decided.
part of collection

// A mistake in the machines or the requests. A request that can't be met isn't a mistake.
pub type Mistake =
  | repeated_machine(Text)
  | repeated_part(machine: Text, part: Text)
  | no_parts(machine: Text)
  | uncharged_booking(machine: Text, dates: Span)
  | unknown_substitute(machine: Text, substitute: Text)
  | repeated_substitute(machine: Text, substitute: Text)
  | repeated_request(Text)
  | unknown_machine(request: Text, machine: Text)
  | no_papers(request: Text, machine: Text)
  | not_original(request: Text, machine: Text)
  | no_light(request: Text, machine: Text, part: Text)

pub Mistake is Shown {
  fn text(self) -> Text {
    match self {
      :repeated_machine(name) => "two machines are named {name}"
      :repeated_part(machine, part) => "machine {machine} has two parts named {part}"
      :no_parts(machine) => "machine {machine} needs at least one part that isn't a paper"
      :uncharged_booking(machine, dates) =>
        "machine {machine} has a booking of papers on {dates}, but has no papers"
      :unknown_substitute(machine, other) =>
        "machine {machine} lists {other}, which isn't another machine"
      :repeated_substitute(machine, other) =>
        "machine {machine} lists {other} twice as a substitute"
      :repeated_request(id) => "two requests have the id {id}"
      :unknown_machine(id, machine) => "request {id} is for {machine}, which isn't a machine"
      :no_papers(id, machine) => "request {id} is for the papers of {machine}, which has none"
      :not_original(id, machine) => "request {id} requires an original, but {machine} is a replica"
      :no_light(id, machine, part) => "request {id} is an exhibition with no light, but {part} of {machine} has an allowance of light"
    }
  }
}

fn check_name(machine: Machine, earlier: Map<Text, Ledger>) {
  if earlier.has(machine.name) { fail Mistake.repeated_machine(machine.name) }
}

// Outings are kept apart part by part, so a machine with no parts could be lent twice at once.
fn check_parts(machine: Machine) {
  claim succeeds == rules.has_valid_parts(machine)

  if not machine.has_any(:machine) { fail Mistake.no_parts(machine.name) }
  if first_repeat(machine.parts.map(part => part.name)) is some(name) {
    fail Mistake.repeated_part(machine.name, name)
  }
}

// A booking that takes no part would lose its wear. Only one of papers can, since every machine has
// a part that isn't one.
fn check_bookings(machine: Machine) {
  proved require rules.has_valid_parts(machine)
  claim succeeds == rules.has_valid_bookings(machine)

  if machine.has_any(:papers) { return }
  if machine.booked.first_where(outing => outing.takes == :papers) is some(booking) {
    fail Mistake.uncharged_booking(machine.name, booking.dates)
  }
}

fn check_substitutes(machine: Machine, ledgers: Map<Text, Ledger>) {
  claim succeeds
    == (rules.are_distinct(machine.substitutes)
      and every other in machine.substitutes { other != machine.name and ledgers.has(other) })

  for other in machine.substitutes {
    if other == machine.name or not ledgers.has(other) {
      fail Mistake.unknown_substitute(machine.name, other)
    }
  }

  if first_repeat(machine.substitutes) is some(other) {
    fail Mistake.repeated_substitute(machine.name, other)
  }
}

fn Collection.check_requests(self, requests: [Request]) {
  claim succeeds == @can_decide(requests)

  if first_repeat(requests.map(request => request.id)) is some(id) {
    fail Mistake.repeated_request(id)
  }

  for request in requests {
    wanted =
      @ledgers.get(request.machine) else fail Mistake.unknown_machine(request.id, request.machine)
    if not request.accepts(wanted.machine) {
      fail Mistake.not_original(request.id, request.machine)
    }

    if not wanted.machine.has_any(request.outing.takes) {
      fail Mistake.no_papers(request.id, request.machine)
    }

    @check_light(request)
  }
}

// Whatever is on show is lit, so light that's left out would fade a part without being charged.
fn Collection.check_light(self, request: Request) {
  proved require @will_do(request.machine, request)
  claim fails == @lacks_light(request)

  if request.purpose != :exhibition or request.outing.lux_hours_per_day > 0 { return }
  for name in [request.machine] + @ledger(request.machine).machine.substitutes {
    if @ledger(name).machine.fading_part(request.outing.takes) is some(part)
        and @is_suitable(name, request) {
      fail Mistake.no_light(request.id, name, part.name)
    }
  }
}

fn first_repeat(names: [Text]) -> Text? {
  claim (result is none) == rules.are_distinct(names)

  var seen = Set<Text>()
  for name in names {
    if not seen.add(name) { return name }
  }

  none
}
