// Proves that what's given can be kept as a promise, by copying it into `booked`. Nothing calls
// this.
part of collection

// Books one decision's outing on the machine that was given. The machines are then still accepted.
pub fn grant_can_be_booked(machines: [Machine], requests: [Request], turn: Size) -> Bool {
  require turn < requests.size
  claim if succeeds { result }

  var museum = Collection(machines), kept = copy machines
  spec fresh = museum
  decisions = museum.allocate(requests)
  grant = decisions[turn].grant else return true
  prove museum.honors(decisions[turn])
  prove fresh.ledgers.get(grant.machine) is some(ledger)
    and rules.is_charged(grant.outing, ledger.machine)
  given = machines.find_where(each => each.name == grant.machine) else return false
  kept[given].booked.push(grant.outing)
  _ = Collection(kept) catch _ { return false }
  true
}
