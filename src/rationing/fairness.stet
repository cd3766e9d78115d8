// What each requester is owed, in the words that the claims use. None of this runs.
part of collection

// The machine could go on this outing as things stand, and the requester would take that.
spec fn Collection.can_lend(self, machine: Str, outing: Outing, request: Request) -> Bool {
  @ledgers.get(machine) is some(ledger)
    and rules.will_do(ledger.machine, request)
    and rules.is_usable(outing, request)
    and ledger.fits(outing)
}

spec fn Collection.can_serve(self, machine: Str, request: Request) -> Bool {
  any outing: Outing { @can_lend(machine, outing, request) }
}

spec fn Collection.substitutes_for(self, request: Request) -> [Name] {
  wanted = @ledgers.get(request.machine) else return []
  wanted.machine.substitutes
}

// The machine that's asked for, or else the first substitute that can do it all, or else the first
// that can do enough.
spec fn Collection.machine_due(self, request: Request) -> Name? {
  if @can_serve(request.machine, request) { return request.machine }
  names = @substitutes_for(request)
  names.first_where(name => @can_lend(name, request.outing, request))
    else names.first_where(name => @can_serve(name, request))
}

spec fn Collection.is_best_on_its_machine(self, grant: Grant?, request: Request) -> Bool {
  given = grant else return true
  @ledgers.get(given.machine) is some(ledger)
    and shortening.is_best_fit(given.outing, ledger, request)
}

// The grant is the best that fits on the machine that's due, and is none only if no machine is.
spec fn Collection.is_due(self, grant: Grant?, request: Request) -> Bool {
  grant?.machine == @machine_due(request) and @is_best_on_its_machine(grant, request)
}

// Neither the machine nor any substitute that the requester accepts has room for anything of use.
spec fn Collection.has_run_out(self, request: Request) -> Bool {
  not @can_serve(request.machine, request)
    and every name in @substitutes_for(request) { not @can_serve(name, request) }
}
