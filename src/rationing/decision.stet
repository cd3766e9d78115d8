// The answer to a request.
import ./ledger { Obstacle }
import ./machine { Name }
import ./outing { Outing }
import ./request { Request }

// `limits` says why the request wasn't granted as it stood, and is empty if it was. It
// begins with the machine that was asked for. Then come a shortened substitute's limits or, after a
// refusal, those of each substitute that was tried.
pub data Decision { request: Request, grant: Grant?, limits: List<Limit> }

pub data Grant { machine: Name, outing: Outing }
pub data Limit { machine: Name, obstacle: Obstacle }

pub type Verdict = granted | shortened | substituted | refused

pub fn Decision.verdict(self) -> Verdict {
  spec is_own_machine = @grant?.machine == @request.machine

  claim (result == :refused) == (@grant is none)
  claim (result == :granted) == (is_own_machine and @grant?.outing == @request.outing)
  claim (result == :shortened) == (is_own_machine and @grant?.outing != @request.outing)

  grant = @grant else return :refused
  if grant.machine != @request.machine { return :substituted }
  if grant.outing == @request.outing { :granted } else { :shortened }
}
