// Tells when the host has turned slow, by how long one console's reports have shown it so.
import ./group { Group, Player, max_players }
import ./links { Reports }
import ./plan { Plan, worst_delay }

// A host is replaced once it has been slow for this long on end.
const patience = 3s

// How far a host's worst round trip has to be above the lowest for it to count as slow.
pub type Margin = Duration where it > 0s

// With no margin, a host is never slow.
pub type HostWatch { pub readonly margin: Margin?, slow_since: Duration? = none }

pub fn HostWatch.new(margin: Margin?) -> HostWatch { HostWatch { margin } }

pub fn HostWatch.observe(edit self, host: Player, members: Group, reports: Reports, now: Duration) {
  claim @margin == old @margin
  claim @sees_slow_host() == (@margin is some(margin) and is_slow(host, members, reports, margin))

  is_slow_now = @margin is some(margin) and is_slow(host, members, reports, margin)
  @slow_since = if is_slow_now { @slow_since else now } else { none }
}

pub fn HostWatch.restart(edit self) { @slow_since = none }

// Whether it's time for a plan that only changes the host.
pub fn HostWatch.is_due(self, now: Duration) -> Bool {
  claim if result { @sees_slow_host() }

  @slow_since is some(since) and now - since >= patience
}

// A broken link may be hiding a member's worst round trip, so only those with none are compared.
pub fn is_slow(host: Player, members: Group, reports: Reports, margin: Margin) -> Bool {
  claim result == any rival in 0..max_players {
    members.has(rival)
      and reports.connects_with_all(rival, members)
      and worst_delay(host, members, reports) - worst_delay(rival, members, reports) >= margin
  }

  hosts_worst = worst_delay(host, members, reports)
  members.players().any(
    rival => hosts_worst - worst_delay(rival, members, reports) >= margin
      and reports.connects_with_all(rival, members)
  )
}

pub spec fn HostWatch.sees_slow_host(self) -> Bool { @slow_since is not none }

// A plan's host never looks slow while the delays stay as they were, whichever links drop out.
pub proof fn steady_delays_keep_the_host(plan: Plan, later: Reports, margin: Margin) {
  require every a: Player, b: Player {
    if plan.members.has(a) and plan.members.has(b) {
      later.delay(a, b) is none or later.delay(a, b) == plan.reports.delay(a, b)
    }
  }

  claim not is_slow(plan.host, plan.members, later, margin)

  spec chosen = worst_delay(plan.host, plan.members, plan.reports)
  prove worst_delay(plan.host, plan.members, later) <= chosen
  prove every rival: Player {
    if plan.members.has(rival) and later.connects_with_all(rival, plan.members) {
      chosen
        <= worst_delay(rival, plan.members, plan.reports)
        <= worst_delay(rival, plan.members, later)
    }
  }
}
