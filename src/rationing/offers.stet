// What one machine owes a request, in the words that the claims use: its best outing, and limits
// that say why there's no better. None of this runs.
import ./ledger { Ledger }
import ./obstacle { Obstacle }
import ./outing { Outing }
import ./request { Request }
import ./rules

// `best` is usable and fits, and nothing better does. It's none only if nothing usable fits.
pub spec fn is_best_fit(best: Outing?, ledger: Ledger, request: Request) -> Bool {
  (if best is some(outing) {
    rules.is_usable(outing, request) and ledger.fits(outing)
  } else {
    true
  })
    and every other: Outing {
      if rules.would_rather(other, best, request) { not ledger.fits(other) }
    }
}

// The obstacle is true, and rules out something that the requester would rather have than `best`.
// If it names a window, that's the fullest of those that such an outing would overdraw.
pub spec fn is_real_limit(
  obstacle: Obstacle,
  best: Outing?,
  ledger: Ledger,
  request: Request,
) -> Bool {
  ledger.is_true(obstacle, request.outing) and any other: Outing {
    rules.would_rather(other, best, request)
      and obstacle.rules_out(other)
      and ledger.is_fullest(obstacle, other)
  }
}

pub spec fn has_no_repeats(found: [Obstacle]) -> Bool {
  every j in 0..found.size {
    every i in 0..j { found[i] != found[j] }
  }
}

// Without any one of the obstacles, something that's better than `best` would be left unexplained.
pub spec fn has_none_to_spare(obstacles: [Obstacle], best: Outing?, request: Request) -> Bool {
  every at in 0..obstacles.size {
    any other: Outing {
      rules.would_rather(other, best, request)
        and every i, obstacle in obstacles { obstacle.rules_out(other) == (i == at) }
    }
  }
}

// No two are for one allowance of one part, unless one of them says that other outings use some.
pub spec fn has_no_echoes(obstacles: [Obstacle]) -> Bool {
  every a in obstacles {
    every b in obstacles { a == b or not a.is_echo_of(b) }
  }
}
