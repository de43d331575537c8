// A proposal for the next session: who stays, who joins, who hosts, and the reports that justify
// it.
import ./choice { best_group, is_supported }
import ./group { Group, Player, Standing, max_players, nobody }
import ./links { Reports }

// Only this module can make a Plan, so its claims hold for whatever the consoles ratify.
pub type Plan {
  pub readonly previous: Group,
  pub readonly standing: Standing,  // As it was in the old session.
  pub readonly proposer: Player,  // The first one. Whoever takes the plan over leaves it as it is.
  pub readonly reports: Reports,
  pub readonly audience: Group,  // The old members who can hear the vote.
  pub readonly staying: Group,
  pub readonly ready: Group,  // The askers who were weighed.
  pub readonly joining: Group,
  pub readonly members: Group,
  pub readonly host: Player,
}
  claim every player: Player {
    @audience.has(player)
      == (@previous.has(player) and @reports.reaches(@proposer, player, @previous))
  }

  // Everyone who stays can hear the vote.
  claim every player: Player {
    if @staying.has(player) { @reports.reaches(@proposer, player, @previous) }
  }

  // Every pair connects both ways, and no such group in the audience is larger or wins the tie.
  // Askers don't come into it, so nobody leaves to make room for them.
  claim @staying != nobody and is_supported(@staying, @previous, @reports)
  claim every other: Group {
    if is_supported(other, @audience, @reports) { not other.outranks(@staying, @standing) }
  }

  // Nobody leaves a session in which every pair connects.
  claim if is_supported(@previous, @previous, @reports) { @staying == @previous }

  // The new group is those who stay and some ready askers, and every pair in it connects.
  claim every player: Player {
    @members.has(player) == (@staying.has(player) or @joining.has(player))
  }

  claim every player: Player { not (@ready.has(player) and @previous.has(player)) }
  claim is_supported(@joining, @ready, @reports) and is_supported(@members, @members, @reports)

  // No larger set of ready askers could have joined. A tie goes by their numbers alone.
  claim every other: Group {
    if is_supported(other, @ready, @reports) { not other.outranks(@joining, Standing {}) }
  }

  claim is_best_host(@host, @members, @reports, @standing, @joining)

// Returns a plan that admits nobody, or none unless `proposer` is in `previous` and has reported.
pub fn Plan.of(previous: Group, standing: Standing, proposer: Player, reports: Reports) -> Plan? {
  claim if result is some(plan) {
    plan.previous == previous
      and plan.standing == standing
      and plan.ready == nobody
      and plan.proposer == proposer
      and plan.reports == reports
  }

  claim (result is not none) == (previous.has(proposer) and reports.has_report_from(proposer))

  if not previous.has(proposer) or not reports.has_report_from(proposer) { return none }
  audience = reports.audience(proposer, previous)
  prove if is_supported(previous, previous, reports) { audience == previous } by {
    // Everyone hears the proposer directly.
    prove every player: Player {
      if previous.has(player) and player != proposer {
        reports.link(player, proposer) is some(:two_way(_))
      }
    }

    group.whole_outranks_part(previous, audience)
  }

  staying = best_group(audience, reports, standing)
  prove is_supported(nobody.plus(proposer), audience, reports)
  host = try best_host(staying, reports, standing, nobody)
  Plan {
    previous,
    standing,
    proposer,
    reports,
    audience,
    staying,
    ready: nobody,
    joining: nobody,
    members: staying,
    host,
  }
}

// Returns this plan with the best set of `askers` joining, and its host chosen again.
pub fn Plan.admitting(self, askers: Group) -> Plan {
  claim result.previous == @previous and result.staying == @staying
  claim result.standing == @standing and result.proposer == @proposer and result.reports == @reports

  // Every asker is weighed who had no seat, and connects with everyone who stays.
  claim every asker: Player {
    result.ready.has(asker)
      == (askers.has(asker) and not @previous.has(asker) and every member: Player {
        if @staying.has(member) { @reports.delay(asker, member) is not none }
      })
  }

  // If anybody is weighed, somebody joins.
  claim every asker: Player {
    if result.ready.has(asker) { result.joining != nobody }
  }

  ready = Group.matching(
    asker => askers.has(asker)
      and not @previous.has(asker)
      and @reports.connects_with_all(asker, @staying)
  )
  joining = best_group(ready, @reports, Standing {})
  proof group.has_somebody(@staying)
  prove every asker: Player {
    if ready.has(asker) { joining != nobody }
  } by {
    prove if ready.has(asker) { is_supported(nobody.plus(asker), ready, @reports) }
  }

  members = Group.matching(player => @staying.has(player) or joining.has(player))
  host = best_host(members, @reports, @standing, joining) else panic("somebody stays")

  Plan { ..self, ready, joining, members, host }
}

// Such a plan only changes the host.
pub fn Plan.keeps_roster(self) -> Bool {
  claim result == (@staying == @previous and @joining == nobody)
  claim every a: Player, b: Player {
    if result { @next_standing().is_ahead(a, b) == @standing.is_ahead(a, b) }
  }

  proof group.is_its_players(@members, @previous)
  proof group.has_somebody(@joining)
  @members == @previous
}

pub fn Plan.next_standing(self) -> Standing { @standing.after_joining(@joining) }

// Returns those who have to leave, in the order of their numbers.
pub fn Plan.leavers(self) -> List<Player> {
  claim every player: Player {
    result.has(player) == (@previous.has(player) and not @members.has(player))
  }

  @previous.players().filter(player => not @members.has(player))
}

// Returns the member who would be the next best host, unless the host is alone.
pub fn Plan.runner_up(self) -> Player? {
  others = @members.players().filter(member => member != @host)
  best_candidate(others, @members, @reports, @next_standing())
}

// Returns the longest delay between `player` and a member of `group` that it connects to.
pub fn worst_delay(player: Player, group: Group, reports: Reports) -> Duration {
  claim every peer in 0..max_players {
    if group.has(peer) and reports.delay(player, peer) is some(delay) { delay <= result }
  }

  claim result == 0s
    or any peer in 0..max_players { group.has(peer) and reports.delay(player, peer) == result }

  var worst = 0s
  for peer in 0..max_players {
    if group.has(peer) and reports.delay(player, peer) is some(delay) { worst = max(worst, delay) }
  }

  worst
}

// How far `former`'s worst round trip is above that of the plan's host.
pub spec fn Plan.gain_over(self, former: Player) -> Duration {
  worst_delay(former, @members, @reports) - worst_delay(@host, @members, @reports)
}

// The host is a member. Every other member has a higher worst-case delay, or has the same and
// joined later.
pub spec fn is_best_host(
  host: Player,
  group: Group,
  reports: Reports,
  standing: Standing,
  newcomers: Group,
) -> Bool {
  lowest = worst_delay(host, group, reports)
  group.has(host) and every other in 0..max_players {
    if group.has(other) {
      worst = worst_delay(other, group, reports)
      lowest < worst or (lowest == worst and not standing.is_ahead_with(newcomers, other, host))
    }
  }
}

fn best_host(group: Group, reports: Reports, standing: Standing, newcomers: Group) -> Player? {
  claim match result {
    some(host) => is_best_host(host, group, reports, standing, newcomers)
    none => every player in 0..max_players { not group.has(player) }
  }

  best_candidate(group.players(), group, reports, standing.after_joining(newcomers))
}

// Ranks hosts for `group` by their worst-case delays, and then by standing. The candidates come in
// the order of their numbers, which settles a tie within a cohort.
fn best_candidate(
  candidates: [Player],
  group: Group,
  reports: Reports,
  standing: Standing,
) -> Player? {
  candidates.min_by(player => (worst_delay(player, group, reports), standing.cohorts[player]))
}
