// The limits of a request that can't move.
part of explaining

// Says why nothing better than `best` fits from the first day that's asked. That's what stops more
// days and then what stops more turns a day, or if there's no fit, what stops all that's of use.
fn limits_on_one_day(edit outlook: Outlook, request: Request, best: Outing?) -> List<Obstacle> {
  proved require outlook.dates == request.possible_dates()
  proved require offers.is_best_fit(best, outlook.ledger, request)
  claim offers.has_no_repeats(result)
  claim every obstacle in result {
    offers.is_real_limit(obstacle, best, outlook.ledger, request)
  }

  claim every other: Outing {
    if rules.would_rather(other, best, request)
        and other.dates.first == request.outing.dates.first {
      any obstacle in result { obstacle.rules_out(other) }
    }
  }

  var found = List<Obstacle>()
  better = gains(request, best, request.outing.dates.first)
  for at, gain in better {
    invariant every obstacle in found {
      offers.is_real_limit(obstacle, best, outlook.ledger, request)
    }

    invariant every done in better[..at] {
      every other: Outing {
        if done.has(other) {
          any obstacle in found { obstacle.rules_out(other) }
        }
      }
    }

    found.append(obstacles(edit outlook, gain))
  }

  first_mentions(found)
}

fn first_mentions(found: [Obstacle]) -> List<Obstacle> {
  claim offers.has_no_repeats(result)
  claim every obstacle in found { result.has(obstacle) }
  claim every obstacle in result { found.has(obstacle) }

  var kept = List<Obstacle>()
  for obstacle in found { kept.push_unique(obstacle) }
  kept
}

// Returns obstacles that together rule out every length of the gain, with none to spare, and the
// one for the shortest first. One is enough unless travel stops only some lengths.
fn obstacles(edit outlook: Outlook, gain: Gain) -> List<Obstacle> {
  proved require outlook.dates.first <= gain.shortest.dates.first,
    gain.last_end <= outlook.dates.last
  proved require every other: Outing {
    if gain.has_with_fewest_turns(other) { not outlook.ledger.fits(other) }
  }

  claim not result.is_empty()
  claim every obstacle in result {
    outlook.ledger.is_true(obstacle, gain.shortest)
      and any last in gain.shortest.dates.last..=gain.last_end {
        obstacle.rules_out(gain.ending_on(last))
          and outlook.ledger.is_fullest(obstacle, gain.ending_on(last))
      }
  }

  claim every other: Outing {
    if gain.has(other) {
      any obstacle in result { obstacle.rules_out(other) }
    }
  }

  // Usually what stops the shortest stops them all, which saves going through the lengths.
  first_end = gain.shortest.dates.last
  if outlook.obstacle(gain.shortest) is some(obstacle)
      and obstacle.blocks(gain.ending_on(gain.last_end)) {
    proof rules_out_all_between(obstacle, gain, first_end, gain.last_end)
    return [obstacle]
  }

  // Each obstacle is kept with the longest outing that it's needed to rule out.
  var found = List<Finding>()
  for last in reverse first_end..gain.last_end + 1 {
    invariant every each in found {
      outlook.ledger.is_true(each.obstacle, gain.shortest)
        and gain.has_with_fewest_turns(each.outing)
        and last <= each.outing.dates.last
        and each.obstacle.rules_out(each.outing)
    }

    invariant every each in found {
      any end in first_end..=gain.last_end {
        each.obstacle.rules_out(gain.ending_on(end))
          and outlook.ledger.is_fullest(each.obstacle, gain.ending_on(end))
      }
    }

    invariant every j in 0..found.size {
      every i in 0..j { found[j].outing.dates.last <= found[i].outing.dates.last }
    }

    invariant every other: Outing {
      if gain.has(other) and other.dates.last >= last {
        any each in found {
          other.dates.last <= each.outing.dates.last and each.obstacle.rules_out(other)
        }
      }
    }

    outing = gain.ending_on(last)
    if found.last() is some(latest) and latest.obstacle.blocks(outing) { continue }

    obstacle = outlook.obstacle(outing) else panic("more than the best fit doesn't fit")

    // If it also stops an earlier finding's outing, it stops all between, and takes their place.
    needed = found.find_where(each => obstacle.blocks(each.outing)) else found.size
    longest = found.get(needed)?.outing else outing
    proof rules_out_all_between(obstacle, gain, last, longest.dates.last)
    found.truncate(needed)
    found.push(Finding { obstacle, outing: longest })
  }

  found.reversed().map(each => each.obstacle)
}
