// The answer to a request.
import ./machine { Name }
import ./obstacle { Obstacle }
import ./outing { Outing }
import ./request { Request }
import ./rules

// `limits` says why the request wasn't granted as it stood, and is empty if it was. It
// begins with the machine that was asked for. Then come the limits of a substitute that's moved or
// shortened or, after a refusal, those of each substitute that was tried.
pub data Decision { request: Request, grant: Grant?, limits: List<Limit> }

pub data Grant { machine: Name, outing: Outing }
pub data Limit { machine: Name, obstacle: Obstacle }

pub type Verdict = granted | moved | shortened | substituted | refused

pub fn Decision.verdict(self) -> Verdict {
  spec is_own_machine = @grant?.machine == @request.machine
  spec is_whole = @grant is some(given) and rules.is_in_full(given.outing, @request)

  claim (result == :refused) == (@grant is none)
  claim (result == :granted) == (is_own_machine and @grant?.outing == @request.outing)
  claim (result == :moved) == (is_own_machine and is_whole and @grant?.outing != @request.outing)
  claim (result == :shortened) == (is_own_machine and not is_whole)

  grant = @grant else return :refused
  if grant.machine != @request.machine { return :substituted }
  if grant.outing == @request.outing { return :granted }
  if @is_in_full() { :moved } else { :shortened }
}

// Whether it gives all the days and turns that were asked, on any machine and from any first day.
internal fn Decision.is_in_full(self) -> Bool {
  @grant is some(grant) and @request.is_met_by(grant.outing)
}
