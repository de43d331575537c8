// Tells when the host has turned slow, by how long one console's reports have shown it so.
import ./group { Group, Player }
import ./links { Reports }
import ./plan { worst_delay }

// A host is replaced once it has been slow for this long on end.
const patience = 3s

// How far a host's worst round trip has to be above the lowest for it to count as slow.
pub type Margin = Duration where it > 0s

// With no margin, a host is never slow.
pub type HostWatch { pub readonly margin: Margin?, slow_since: Duration? = none }

pub fn HostWatch.new(margin: Margin?) -> HostWatch { HostWatch { margin } }

pub fn HostWatch.observe(edit self, host: Player, members: Group, reports: Reports, now: Duration) {
  margin = @margin else return
  @slow_since = if is_slow(host, members, reports, margin) { @slow_since else now } else { none }
}

pub fn HostWatch.restart(edit self) { @slow_since = none }

// Whether it's time for a plan that only changes the host.
pub fn HostWatch.is_due(self, now: Duration) -> Bool {
  @slow_since is some(since) and now - since >= patience
}

// A broken link may be hiding a member's worst round trip, so only those with none are compared.
pub fn is_slow(host: Player, members: Group, reports: Reports, margin: Margin) -> Bool {
  hosts_worst = worst_delay(host, members, reports)
  members.players().any(
    rival => hosts_worst - worst_delay(rival, members, reports) >= margin
      and reports.connects_with_all(rival, members)
  )
}
