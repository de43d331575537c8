// Helpers that several modules' tests share.
import random
import ./group { Group, Player, Standing, max_players }
import ./links { Link, Report, Reports }
import ./plan { Plan }

pub fn group_of(players: [Int]) -> Group { Group.matching(player => players.has(player)) }

pub fn first_players(count: Int) -> Group { Group.matching(player => player < count) }

// Returns reports in which every link works, with a round trip of 40ms, apart from those in `cut`.
pub fn reports_without(cut: [(Player, Player)]) -> Reports {
  healthy: Report? = [Link.two_way(40ms); max_players]
  var reports = Reports { by_player: [healthy; max_players] }
  for (a, b) in cut {
    set_link(edit reports, a, b, :silent)
    set_link(edit reports, b, a, :silent)
  }

  reports
}

pub fn set_link(edit reports: Reports, reporter: Player, peer: Player, link: Link) {
  if edit reports.by_player[reporter] is some(report) { report[peer] = link }
}

// Most of the links work, since large groups are rare otherwise. Few delays are used, so that
// there are ties.
pub fn random_reports(seed: u32) -> Reports {
  var rng = random.new(seed), reports = reports_without([])
  for a in 0..max_players {
    for b in 0..max_players {
      set_link(edit reports, a, b, match rng.below(16) {
        0 => :silent
        1 => :one_way
        else => :two_way(rng.between(1, 4) * 10ms)
      })
    }

    if rng.below(12) == 0 { reports.by_player[a] = none }
  }

  reports
}

// Few cohorts are used, so that some players joined together.
pub fn random_standing(seed: u32) -> Standing {
  var rng = random.stream(seed, 1), standing = Standing {}
  for edit cohort in standing.cohorts { cohort = rng.below(3) }
  standing
}

// The standing once these players have come back together.
pub fn rejoined(players: [Int]) -> Standing { Standing {}.after_joining(group_of(players)) }

// Returns a plan for `previous` to go on without `leaver`.
pub fn plan_without(leaver: Player, previous: Group) -> Plan {
  var reports = reports_without([])
  reports.by_player[leaver] = none
  first_reporters_plan(previous, reports, Standing {})
}

pub fn plan_for(count: Int, reports: Reports, standing: Standing = Standing {}) -> Plan {
  first_reporters_plan(first_players(count), reports, standing)
}

fn first_reporters_plan(previous: Group, reports: Reports, standing: Standing) -> Plan {
  proposer = previous.players().first_where(player => reports.has_report_from(player))
    else panic("somebody has reported")

  Plan.of(previous, standing, proposer, reports) else panic("the proposer has reported")
}
