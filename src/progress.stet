// Tells a link that's broken from one that may yet connect, by how its reports have been changing.
import ./group { Group, Player, max_players }
import ./links { Link, Reports }

// A quick link takes up to 300ms each way.
const quick_round_trip = 600ms

// One end of a link: how far it has come, when it last took a step forward, and the last round trip
// that it measured.
data LinkEnd { stage: Int, advanced: Duration, round_trip: Duration? }

// Both tables are by player, and then by peer.
pub type Progress {
  // An end that has never been reported is none.
  ends: [[LinkEnd?; max_players]; max_players] = [[none; max_players]; max_players],
  // A pair that connects is none.
  apart: [[Duration?; max_players]; max_players] = [[none; max_players]; max_players],
}

pub fn Progress.new() -> Progress { Progress {} }

pub fn Progress.observe(edit self, reports: Reports, now: Duration) {
  for player in 0..max_players {
    for peer in 0..max_players {
      if peer == player { continue }
      edit since = @apart[player][peer]
      since = if reports.delay(player, peer) is none { since else now } else { none }

      // A first report counts as a step forward, whatever it says, since every link starts silent.
      report = reports.by_player[player] else continue
      stage = stage_of(report[peer])
      edit end = @ends[player][peer]
      advanced = if end is some(known) and stage <= known.stage { known.advanced } else { now }
      round_trip = if report[peer] is :two_way(measured) { measured } else { end?.round_trip }
      end = LinkEnd { stage, advanced, round_trip }
    }
  }
}

// A ratified plan shows its newcomers connected, and the news can outrun the reports that it came
// from. So where a newcomer's link still looks broken from here, joining counts as a step forward.
pub fn Progress.welcome(edit self, newcomer: Player, now: Duration) {
  for peer in 0..max_players {
    if @apart[newcomer][peer] is none { continue }
    edit end = @ends[newcomer][peer]
    end = LinkEnd {
      stage: end?.stage else stage_of(:silent),
      advanced: now,
      round_trip: end?.round_trip,
    }
  }
}

pub fn Progress.apart_since(self, a: Player, b: Player) -> Duration? { @apart[a][b] }

// Returns when `player`'s end of its link to `peer` last took a step forward.
pub fn Progress.last_step(self, player: Player, peer: Player) -> Duration? {
  @ends[player][peer]?.advanced
}

// This goes by the last round trip that each end measured, even if its link has since been cut.
pub fn Progress.slowest_round_trip(self, members: Group) -> Duration {
  var slowest = 0s
  players = members.players()
  for player in players {
    for peer in players {
      if @ends[player][peer]?.round_trip is some(measured) { slowest = max(slowest, measured) }
    }
  }

  slowest
}

pub fn Progress.is_quick(self, members: Group) -> Bool {
  @slowest_round_trip(members) <= quick_round_trip
}

table stage_of(link: Link) -> Int {
  :silent     => 0
  :one_way    => 1
  :two_way(_) => 2
}
