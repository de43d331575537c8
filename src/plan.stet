// A proposal for the next session: who stays, who hosts, and the reports that justify both.
import ./choice { best_group, is_supported }
import ./group { Group, Player, max_players }
import ./links { Reports }

// Only this module can make a Plan, so its claims hold for whatever the consoles ratify.
pub type Plan {
  pub readonly previous: Group,
  pub readonly proposer: Player,  // The first one. Whoever takes the plan over leaves it as it is.
  pub readonly reports: Reports,
  pub readonly members: Group,
  pub readonly host: Player,
}
  // Everyone who stays can hear the vote.
  claim every player: Player {
    if @members.has(player) { @reports.reaches(@proposer, player, @previous) }
  }

  // Every pair connects both ways, and no group that does is larger or wins the tie.
  claim is_supported(@members, @previous, @reports)
  claim every other: Group {
    if is_supported(other, @previous, @reports) { not other.outranks(@members) }
  }

  claim is_best_host(@host, @members, @reports)

// Returns none if nobody in `previous` has reported.
pub fn Plan.of(previous: Group, proposer: Player, reports: Reports) -> Plan? {
  claim if result is some(plan) { plan.previous == previous and plan.reports == reports }
  claim (result is not none)
    == any player in 0..max_players { previous.has(player) and reports.has_report_from(player) }

  members = best_group(previous, reports)
  prove every player in 0..max_players {
    if previous.has(player) and reports.has_report_from(player) {
      is_supported(Group { bits: 0 }.plus(player), previous, reports)
    }
  }

  host = try best_host(members, reports)
  Plan { previous, proposer, reports, members, host }
}

// Returns those who have to leave, with the longest-standing first.
pub fn Plan.leavers(self) -> List<Player> {
  claim every player: Player {
    result.has(player) == (@previous.has(player) and not @members.has(player))
  }

  @previous.players().filter(player => not @members.has(player))
}

// Returns the longest delay between `player` and a member of `group` that it connects to.
pub fn worst_delay(player: Player, group: Group, reports: Reports) -> Duration {
  claim every peer in 0..max_players {
    if group.has(peer) and reports.delay(player, peer) is some(delay) { delay <= result }
  }

  claim result == 0s
    or any peer in 0..max_players { group.has(peer) and reports.delay(player, peer) == result }

  var worst = 0s
  for peer in 0..max_players {
    if group.has(peer) and reports.delay(player, peer) is some(delay) { worst = max(worst, delay) }
  }

  worst
}

// The host is a member. Every other member has a higher worst-case delay, or has the same and
// joined later.
pub spec fn is_best_host(host: Player, group: Group, reports: Reports) -> Bool {
  lowest = worst_delay(host, group, reports)
  group.has(host) and every other in 0..max_players {
    if group.has(other) {
      worst = worst_delay(other, group, reports)
      lowest < worst or (lowest == worst and host <= other)
    }
  }
}

fn best_host(group: Group, reports: Reports) -> Player? {
  claim match result {
    some(host) => is_best_host(host, group, reports)
    none => every player in 0..max_players { not group.has(player) }
  }

  group.players().min_by(player => worst_delay(player, group, reports))
}
