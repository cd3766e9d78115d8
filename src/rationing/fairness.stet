// What each requester is owed, in the words that the claims use. None of this runs.
part of collection

spec fn Collection.will_do(self, machine: Name, request: Request) -> Bool {
  @ledgers.get(machine) is some(ledger) and rules.will_do(ledger.machine, request)
}

// The machine could go on this outing as things stand, and the requester would take that.
spec fn Collection.can_lend(self, machine: Name, outing: Outing, request: Request) -> Bool {
  @ledgers.get(machine) is some(ledger)
    and rules.will_do(ledger.machine, request)
    and rules.is_usable(outing, request)
    and ledger.fits(outing)
}

spec fn Collection.can_serve(self, machine: Name, request: Request) -> Bool {
  any outing: Outing { @can_lend(machine, outing, request) }
}

spec fn Collection.substitutes_for(self, request: Request) -> [Name] {
  wanted = @ledgers.get(request.machine) else return []
  wanted.machine.substitutes
}

// The machine that's asked for, or else the first substitute that can do it all, or else the first
// that can do enough.
spec fn Collection.machine_due(self, request: Request) -> Name? {
  if @can_serve(request.machine, request) { return request.machine }
  names = @substitutes_for(request)
  names.first_where(name => @can_lend(name, request.outing, request))
    else names.first_where(name => @can_serve(name, request))
}

spec fn Collection.is_best_on_its_machine(self, grant: Grant?, request: Request) -> Bool {
  given = grant else return true
  @ledgers.get(given.machine) is some(ledger)
    and shortening.is_best_fit(given.outing, ledger, request)
}

// The grant is the best that fits on the machine that's due, and is none only if no machine is.
spec fn Collection.is_due(self, grant: Grant?, request: Request) -> Bool {
  grant?.machine == @machine_due(request) and @is_best_on_its_machine(grant, request)
}

// Neither the machine nor any substitute that the requester accepts has room for anything of use.
spec fn Collection.has_run_out(self, request: Request) -> Bool {
  not @can_serve(request.machine, request)
    and every name in @substitutes_for(request) { not @can_serve(name, request) }
}

// A decision has to account for the machine that was asked for, and for the substitute that was
// given or, after a refusal, every one that would have done. One that does it all needs no account.
spec fn Collection.fell_short(self, machine: Name, decision: Decision) -> Bool {
  request = decision.request
  if decision.grant is some(given) {
    return if machine == given.machine {
      given.outing != request.outing
    } else {
      machine == request.machine
    }
  }

  machine == request.machine
    or (@substitutes_for(request).has(machine) and @will_do(machine, request))
}

spec fn Collection.is_real(self, limit: Limit, decision: Decision) -> Bool {
  given = if decision.grant?.machine == limit.machine { decision.grant?.outing } else { none }
  @ledgers.get(limit.machine) is some(ledger)
    and shortening.is_real_limit(limit.obstacle, given, ledger, decision.request)
}

// The decision names a real limit for each machine that fell short, and no other limits.
spec fn Collection.explains(self, decision: Decision) -> Bool {
  (every limit in decision.limits {
    @is_real(limit, decision) and @fell_short(limit.machine, decision)
  })
    and every name: Name {
      if @fell_short(name, decision) {
        any limit in decision.limits { limit.machine == name }
      }
    }
}

spec fn Collection.is_fair(self, decision: Decision) -> Bool {
  @is_due(decision.grant, decision.request)
    and (decision.grant is none) == @has_run_out(decision.request)
    and @explains(decision)
}

// The decision is fair once the `earlier` ones are booked, and nothing else.
spec fn Collection.is_fair_after(self, earlier: [Decision], decision: Decision) -> Bool {
  any later: Collection { later.is_after(self, earlier) and later.is_fair(decision) }
}

spec fn Collection.are_fair_in_turn(self, decisions: [Decision]) -> Bool {
  every at, decision in decisions { @is_fair_after(decisions[..at], decision) }
}
