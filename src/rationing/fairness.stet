// Which requests can be decided, and what each requester and each machine is then owed, in the
// words that the claims use. None of this runs.
part of collection

spec fn Collection.will_do(self, machine: Name, request: Request) -> Bool {
  @ledgers.get(machine) is some(ledger)
    and @ledgers.get(request.machine) is some(wanted)
    and rules.will_do(ledger.machine, wanted.machine, request)
}

spec fn Collection.substitutes_for(self, request: Request) -> [Name] {
  wanted = @ledgers.get(request.machine) else return []
  wanted.machine.substitutes
}

// The requests have no mistake.
spec fn Collection.can_decide(self, requests: [Request]) -> Bool {
  rules.are_distinct(requests.map(request => request.id)) and every request in requests {
    @will_do(request.machine, request) and not @lacks_light(request)
  }
}

// It's an exhibition with no light, and a machine that it could be given has a part that would
// fade.
spec fn Collection.lacks_light(self, request: Request) -> Bool {
  request.purpose == :exhibition
    and request.outing.lux_hours_per_day == 0
    and any name in [request.machine] + @substitutes_for(request) {
      @will_do(name, request)
        and @ledgers.get(name) is some(ledger)
        and rules.risks_fading(request.outing, ledger.machine)
    }
}

// If there's a grant, it's one that the requester could use, of a machine that will do for them.
spec fn Collection.honors(self, decision: Decision) -> Bool {
  grant = decision.grant else return true
  @will_do(grant.machine, decision.request) and rules.is_usable(grant.outing, decision.request)
}

spec fn Collection.charges_light(self, decision: Decision) -> Bool {
  grant = decision.grant else return true
  @ledgers.get(grant.machine) is some(ledger)
    and if decision.request.purpose == :exhibition
        and rules.risks_fading(grant.outing, ledger.machine) {
          grant.outing.lux_hours_per_day > 0
        }
}

spec fn Collection.spares_originals(self, decision: Decision) -> Bool {
  grant = decision.grant else return true
  @ledgers.get(grant.machine)?.machine.kind == :replica
    or @ledgers.get(decision.request.machine)?.machine.kind == :original
}

spec fn Collection.has_room(self, decision: Decision) -> Bool {
  grant = decision.grant else return true
  @ledgers.get(grant.machine) is some(ledger) and ledger.fits(grant.outing)
}

// The machine could go on this outing as things stand, and the requester would take that.
spec fn Collection.can_lend(self, machine: Name, outing: Outing, request: Request) -> Bool {
  @ledgers.get(machine) is some(ledger)
    and @will_do(machine, request)
    and rules.is_usable(outing, request)
    and ledger.fits(outing)
}

spec fn Collection.can_serve(self, machine: Name, request: Request) -> Bool {
  any outing: Outing { @can_lend(machine, outing, request) }
}

spec fn Collection.can_serve_in_full(self, machine: Name, request: Request) -> Bool {
  any outing: Outing {
    @can_lend(machine, outing, request) and rules.is_in_full(outing, request)
  }
}

// The machine that's asked for, or else the first substitute that can do it all, or else the first
// that can do enough.
spec fn Collection.machine_due(self, request: Request) -> Name? {
  if @can_serve(request.machine, request) { return request.machine }
  names = @substitutes_for(request)
  names.first_where(name => @can_serve_in_full(name, request))
    else names.first_where(name => @can_serve(name, request))
}

spec fn Collection.is_best_on_its_machine(self, grant: Grant?, request: Request) -> Bool {
  given = grant else return true
  @ledgers.get(given.machine) is some(ledger) and offers.is_best_fit(given.outing, ledger, request)
}

// The grant is the best that fits on the machine that's due, and is none only if no machine is.
spec fn Collection.is_due(self, grant: Grant?, request: Request) -> Bool {
  grant?.machine == @machine_due(request) and @is_best_on_its_machine(grant, request)
}

// Neither the machine nor any substitute that the requester accepts has room for anything of use.
spec fn Collection.has_run_out(self, request: Request) -> Bool {
  not @can_serve(request.machine, request)
    and every name in @substitutes_for(request) { not @can_serve(name, request) }
}

// A decision has to account for the machine that was asked for, and for the substitute that was
// given or, after a refusal, every one that would have done. One that does it as asked needs none.
spec fn Collection.fell_short(self, machine: Name, decision: Decision) -> Bool {
  request = decision.request
  if decision.grant is some(given) {
    return if machine == given.machine {
      given.outing != request.outing
    } else {
      machine == request.machine
    }
  }

  machine == request.machine
    or (@substitutes_for(request).has(machine) and @will_do(machine, request))
}

spec fn given_on(machine: Name, decision: Decision) -> Outing? {
  if decision.grant?.machine == machine { decision.grant?.outing } else { none }
}

spec fn Collection.is_real(self, limit: Limit, decision: Decision) -> Bool {
  given = given_on(limit.machine, decision)
  @ledgers.get(limit.machine) is some(ledger)
    and offers.is_real_limit(limit.obstacle, given, ledger, decision.request)
}

// The machine's limits rule out everything that the requester would rather have than `given`. So no
// part that's left unnamed can be all that stands in the way.
spec fn accounts_for(limits: [Limit], machine: Name, given: Outing?, request: Request) -> Bool {
  every other: Outing {
    if rules.would_rather(other, given, request) {
      any limit in limits { limit.machine == machine and limit.obstacle.rules_out(other) }
    }
  }
}

// The decision's limits are real, and account for each machine that fell short and for no other.
spec fn Collection.explains(self, decision: Decision) -> Bool {
  (every limit in decision.limits {
    @is_real(limit, decision) and @fell_short(limit.machine, decision)
  })
    and every name: Name {
      if @fell_short(name, decision) {
        (any limit in decision.limits { limit.machine == name })
          and accounts_for(decision.limits, name, given_on(name, decision), decision.request)
      }
    }
}

spec fn Collection.is_fair(self, decision: Decision) -> Bool {
  @is_due(decision.grant, decision.request)
    and (decision.grant is none) == @has_run_out(decision.request)
    and @explains(decision)
}

// The machines are as they were `before`, and each ledger has gained just what the decisions give.
spec fn Collection.is_after(self, before: Collection, decisions: [Decision]) -> Bool {
  every name: Text {
    match (before.ledgers.get(name), @ledgers.get(name)) {
      (some(earlier), some(later)) => later.machine == earlier.machine
        and later.granted == earlier.granted + outings_given(decisions, name)
      (none, none) => true
      else => false
    }
  }
}

spec fn outings_given(decisions: [Decision], machine: Str) -> [Outing] {
  decisions.filter_map(each => if each.grant is some(grant) and grant.machine == machine {
    grant.outing
  } else {
    none
  })
}

// The decision is fair once the `earlier` ones are booked, and nothing else.
spec fn Collection.is_fair_after(self, earlier: [Decision], decision: Decision) -> Bool {
  any later: Collection { later.is_after(self, earlier) and later.is_fair(decision) }
}

spec fn Collection.are_fair_in_turn(self, decisions: [Decision]) -> Bool {
  every at, decision in decisions { @is_fair_after(decisions[..at], decision) }
}

// The decision gives the best that this one machine can bear, and says what limits it.
spec fn is_offer_of(decision: Decision, ledger: Ledger, request: Request) -> Bool {
  best = decision.grant?.outing
  decision.request == request
    and (decision.grant is none or decision.grant?.machine == ledger.machine.name)
    and offers.is_best_fit(best, ledger, request)
    and (best == request.outing) == decision.limits.is_empty()
    and (best == request.outing or decision.limits.first()?.machine == ledger.machine.name)
    and accounts_for(decision.limits, ledger.machine.name, best, request)
    and every limit in decision.limits {
      limit.machine == ledger.machine.name
        and offers.is_real_limit(limit.obstacle, best, ledger, request)
    }
}

spec fn Collection.is_offer(self, decision: Decision, machine: Name, request: Request) -> Bool {
  @ledgers.get(machine) is some(ledger)
    and @will_do(machine, request)
    and is_offer_of(decision, ledger, request)
}

// Each offer accounts for its own machine, so their limits together account for both.
proof fn proposal_is_explained(
  museum: Collection,
  own: Decision,
  proposal: Decision,
  decision: Decision,
) {
  spec request = decision.request

  require museum.is_offer(own, request.machine, request), own.grant is none
  require proposal.grant is some(given) and museum.is_offer(proposal, given.machine, request)
  require decision.grant == proposal.grant, decision.limits == own.limits + proposal.limits

  claim museum.explains(decision)
}

// Likewise for a refusal, where every substitute that would have done has been tried.
proof fn refusal_is_explained(
  museum: Collection,
  own: Decision,
  tried: [Decision],
  decision: Decision,
) {
  spec request = decision.request
  spec names = museum.substitutes_for(request)
  spec others = tried.flat_map(each => each.limits)

  require museum.is_offer(own, request.machine, request), own.grant is none
  require every each in tried {
    each.grant is none and any name in names { museum.is_offer(each, name, request) }
  }

  require every name in names {
    if museum.will_do(name, request) {
      any each in tried { museum.is_offer(each, name, request) }
    }
  }

  require decision.grant is none, decision.limits == own.limits + others

  claim museum.explains(decision)

  prove every each in tried {
    every limit in each.limits { others.has(limit) and decision.limits.has(limit) }
  }

  prove every limit in others {
    museum.is_real(limit, decision) and museum.fell_short(limit.machine, decision)
  }

  prove every name in names {
    if museum.will_do(name, request) { accounts_for(decision.limits, name, none, request) }
  }
}
