// Merges the limits that name one unused allowance on different dates into one limit with no date.
part of explaining

// Where several findings differ only in their dates, the first loses its date and stands for all.
fn without_echoes(findings: [Finding]) -> List<Finding> {
  claim every each in result {
    any source in findings {
      each.outing == source.outing and stands_for(each.obstacle, source.obstacle)
    }
  }

  claim every source in findings {
    any each in result { stands_for(each.obstacle, source.obstacle) }
  }

  claim every a in result {
    every b in result {
      a.obstacle == b.obstacle or not a.obstacle.is_echo_of(b.obstacle)
    }
  }

  var kept = List<Finding>()
  for at, finding in findings {
    invariant every each in kept {
      every later in findings[at..] {
        if each.obstacle.is_echo_of(later.obstacle) { stands_for(each.obstacle, later.obstacle) }
      }
    }

    obstacle = finding.obstacle
    if obstacle.unused_allowance() is some(allowance) {
      if kept.any(each => obstacle.echoes(each.obstacle)) { continue }
      if findings[at + 1..].any(each => obstacle.echoes(each.obstacle)) {
        undated = Obstacle { part: obstacle.part, cause: :any_window(allowance) }
        kept.push(Finding { obstacle: undated, outing: finding.outing })
        continue
      }
    }

    kept.push(finding)
  }

  kept
}

// It's the other obstacle, or that without its date.
spec fn stands_for(obstacle: Obstacle, other: Obstacle) -> Bool {
  obstacle == other or (obstacle.cause is :any_window(_) and obstacle.is_echo_of(other))
}
