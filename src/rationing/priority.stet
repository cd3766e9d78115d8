// Proves that a request never loses anything to one that's ranked below it in the same call.
// Nothing calls this.
part of collection

// Allocates with and without one request. Those that are decided before it get the same both times.
pub fn grants_above_are_kept(museum: Collection, requests: [Request], extra: Size) -> Bool {
  require extra < requests.size
  claim if succeeds { result }

  var one = copy museum, another = copy museum, fewer = copy requests
  _ = fewer.remove(extra)
  with_it = one.allocate(requests)
  without_it = another.allocate(fewer)
  turn = with_it.find_where(each => each.request == requests[extra]) else return false

  spec ranked = with_it.map(each => each.request)
  spec others = without_it.map(each => each.request)
  proof others_keep_their_order(requests, extra, ranked, turn, others)
  proof same_requests_get_same_grants(museum, with_it, without_it, turn)
  for at in 0..turn {
    if with_it[at].request != without_it[at].request or with_it[at].grant != without_it[at].grant {
      return false
    }
  }

  true
}

spec fn is_above(a: Request, b: Request, requests: [Request]) -> Bool {
  a.rank < b.rank or (a.rank == b.rank and (requests.find(a) else 0) < (requests.find(b) else 0))
}

// Both rankings are sorted by `is_above`, which has no ties, so they can only differ by the extra.
proof fn others_keep_their_order(
  requests: [Request],
  extra: Int,
  ranked: [Request],
  turn: Int,
  others: [Request],
) {
  require 0 <= extra < requests.size, 0 <= turn < ranked.size, ranked[turn] == requests[extra]
  require rules.are_distinct(requests.map(request => request.id))
  require rules.is_ranking(ranked, requests), rules.is_ranking(others, requests.without(extra))
  claim others == ranked.without(turn)

  prove every at, request in requests { requests.find(request) == at }
  prove every j in 0..ranked.size {
    every i in 0..j { is_above(ranked[i], ranked[j], requests) }
  }

  prove every j in 0..others.size {
    every i in 0..j { is_above(others[i], others[j], requests) }
  }

  permutation_sorted(ranked.without(turn), others, (a, b) => is_above(a, b, requests))
}

// The same grants so far leave the same ledgers, and those call for the same next grant.
proof fn same_requests_get_same_grants(
  start: Collection,
  a: [Decision],
  b: [Decision],
  count: Int,
) {
  require 0 <= count <= min(a.size, b.size), start.are_fair_in_turn(a), start.are_fair_in_turn(b)
  require every at in 0..count { a[at].request == b[at].request }
  claim every at in 0..count { a[at].grant == b[at].grant }
  claim every name: Text {
    outings_given(a[..count], name) == outings_given(b[..count], name)
  }

  decreases count

  if count == 0 { return }
  spec last = count - 1
  same_requests_get_same_grants(start, a, b, last)
  prove every one: Collection {
    every another: Collection {
      if one.is_after(start, a[..last])
          and one.is_due(a[last].grant, a[last].request)
          and another.is_after(start, b[..last])
          and another.is_due(b[last].grant, a[last].request) {
        a[last].grant == b[last].grant
      }
    }
  } by {
    only_one_grant_is_due(one, another, a[last].request, a[last].grant, b[last].grant)
  }
}

proof fn only_one_grant_is_due(
  one: Collection,
  another: Collection,
  request: Request,
  a: Grant?,
  b: Grant?,
) {
  require every name: Text { one.ledgers.get(name) == another.ledgers.get(name) }
  require one.is_due(a, request), another.is_due(b, request)
  claim a == b

  prove every name: Name {
    one.can_serve(name, request) == another.can_serve(name, request)
  }

  prove every name: Name {
    one.can_serve_in_full(name, request) == another.can_serve_in_full(name, request)
  }
}
