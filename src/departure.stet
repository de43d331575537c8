// Works out why a player has to leave, from nothing but the reports in the ratified plan.
import ./choice { best_group, is_supported }
import ./group { Group, Player, Standing, max_players }
import ./links { Reports }
import ./plan { Plan }

pub type Reason =
  | no_report
  // `blockers` stay and don't connect with the player. `alternative` is the best group that has it.
  | broken_links(blockers: Group, alternative: Group)
  // The player has blockers too, but no group could have kept it.
  | cannot_hear_vote(blockers: Group)

pub fn reason_for(leaver: Player, plan: Plan) -> Reason {
  require plan.previous.has(leaver), not plan.members.has(leaver)

  claim (result is :no_report) == (plan.reports.by_player[leaver] is none)
  claim (result is :cannot_hear_vote(_))
    == (plan.reports.has_report_from(leaver)
      and not plan.reports.reaches(plan.proposer, leaver, plan.previous))

  claim if result is :broken_links(blockers, _) | :cannot_hear_vote(blockers) {
    any player in 0..max_players { blockers.has(player) } and every player in 0..max_players {
      blockers.has(player)
        == (plan.staying.has(player) and plan.reports.delay(leaver, player) is none)
    }
  }

  claim if result is :broken_links(_, alternative) {
    alternative.has(leaver)
      and is_supported(alternative, plan.audience, plan.reports)
      and every other: Group {
        if other.has(leaver) and is_supported(other, plan.previous, plan.reports) {
          not other.outranks(alternative, plan.standing)
        }
      }
  }

  reports = plan.reports
  if not reports.has_report_from(leaver) { return :no_report }
  reachable = Group.matching(
    player => plan.previous.has(player) and reports.delay(leaver, player) is not none
  )
  blockers = Group.matching(player => plan.staying.has(player) and not reachable.has(player))

  // Two old members who connect either both hear the vote, or neither does.
  prove every player: Player {
    if reachable.has(player) { plan.audience.has(player) == plan.audience.has(leaver) }
  } by {
    links.neighbors_are_reached_alike(reports, plan.proposer, leaver, player, plan.previous)
  }

  proof group.has_somebody(plan.staying)
  if not plan.audience.has(leaver) { return :cannot_hear_vote(blockers) }
  alternative = best_group(reachable, reports, plan.standing)
  proof best_group_has_no_room(plan.staying, leaver, plan.audience, reports, plan.standing)
  proof best_group_has_no_room(alternative, leaver, reachable, reports, plan.standing)
  :broken_links(blockers, alternative)
}

// A leaver's blockers, by which direction of the link is broken.
pub data Faults { both_ways: Group, inbound: Group, outbound: Group }

pub fn faults_of(leaver: Player, blockers: Group, reports: Reports) -> Faults {
  proved require reports.has_report_from(leaver)
  proved require every peer: Player {
    if blockers.has(peer) {
      reports.has_report_from(peer) and reports.delay(leaver, peer) is none
    }
  }

  // Each blocker is named exactly once, and nobody else is.
  claim every peer: Player {
    [result.both_ways, result.inbound, result.outbound].count(named => named.has(peer))
      == if blockers.has(peer) { 1 } else { 0 }
  }

  claim every peer: Player {
    if blockers.has(peer) {
      (result.both_ways.has(peer) or result.inbound.has(peer)) == is_unheard(peer, leaver, reports)
        and (result.both_ways.has(peer) or result.outbound.has(peer))
          == is_unheard(leaver, peer, reports)
    }
  }

  unheard = Group.matching(peer => blockers.has(peer) and is_unheard(peer, leaver, reports))
  unreached = Group.matching(peer => blockers.has(peer) and is_unheard(leaver, peer, reports))
  Faults {
    both_ways: Group.matching(peer => unheard.has(peer) and unreached.has(peer)),
    inbound: Group.matching(peer => unheard.has(peer) and not unreached.has(peer)),
    outbound: Group.matching(peer => unreached.has(peer) and not unheard.has(peer)),
  }
}

// Whether either end reports that `speaker`'s packets don't reach `listener`.
fn is_unheard(speaker: Player, listener: Player, reports: Reports) -> Bool {
  claim result
    == (reports.link(listener, speaker) == :silent or reports.link(speaker, listener) == :one_way)

  // A link that works isn't blamed.
  claim if speaker != listener and reports.delay(speaker, listener) is not none { not result }

  // Nor is the direction that still works, when both ends describe a one-way cut.
  claim if reports.link(listener, speaker) == :one_way
      and reports.link(speaker, listener) == :silent {
    not result
  }

  (reports.by_player[listener] is some(heard) and heard[speaker] is :silent)
    or (reports.by_player[speaker] is some(spoken) and spoken[listener] is :one_way)
}

// A player who connects with all of the best group is in it, or else adding it would be better.
proof fn best_group_has_no_room(
  best: Group,
  player: Player,
  pool: Group,
  reports: Reports,
  standing: Standing,
) {
  require is_supported(best, pool, reports), pool.has(player), reports.has_report_from(player)
  require every other: Group {
    if is_supported(other, pool, reports) { not other.outranks(best, standing) }
  }

  claim best.has(player)
    or any member in 0..max_players { best.has(member) and reports.delay(player, member) is none }

  spec larger = best.plus(player)
  prove is_supported(larger, pool, reports)
    or any member in 0..max_players { best.has(member) and reports.delay(player, member) is none }
}
