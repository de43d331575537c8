// What one console's reports have shown of each link over time: since when its pair has been
// connected or apart, when each end last came a step closer to connecting, and how slow it is.
// Trouble and Lobby decide what to make of that.
import ./group { Group, Player, max_players }
import ./links { Link, Reports }

// A quick link takes up to 300ms each way.
const quick_round_trip = 600ms

// How a pair has stood on end, and since when.
type Spell = unseen | connected(Duration) | apart(Duration)

// One end of a link: how far it has come, when it last took a step forward, and the last round trip
// that it measured.
data LinkEnd { stage: Int, advanced: Duration, round_trip: Duration? }

pub type LinkWatch {
  // A pair has one spell, under its higher number and then its lower.
  spells: [[Spell; max_players]; max_players] = [[:unseen; max_players]; max_players],
  // By player, and then by peer. An end that has never been reported is none.
  ends: [[LinkEnd?; max_players]; max_players] = [[none; max_players]; max_players],
}

pub fn LinkWatch.new() -> LinkWatch { LinkWatch {} }

pub fn LinkWatch.observe(edit self, reports: Reports, now: Duration) {
  claim every a: Player, b: Player {
    if @has_link(a, b) and a != b { reports.delay(a, b) is not none }
  }

  @observe_ends(reports, now)
  for player in 0..max_players {
    for peer in 0..player {
      invariant every a: Player, b: Player {
        if b < a and (a, b) < (player, peer) and @has_link(a, b) { reports.delay(a, b) is not none }
      }

      edit spell = @spells[player][peer]
      if reports.delay(player, peer) is none {
        if spell is not :apart(_) { spell = :apart(now) }
      } else if spell is not :connected(_) {
        spell = :connected(now)
      }
    }
  }
}

// A first report counts as a step forward, whatever it says, since every link starts silent.
fn LinkWatch.observe_ends(edit self, reports: Reports, now: Duration) {
  for player in 0..max_players {
    report = reports.by_player[player] else continue
    for peer in 0..max_players {
      if peer == player { continue }
      stage = stage_of(report[peer])
      edit end = @ends[player][peer]
      advanced = if end is some(known) and stage <= known.stage { known.advanced } else { now }
      round_trip = if report[peer] is :two_way(measured) { measured } else { end?.round_trip }
      end = LinkEnd { stage, advanced, round_trip }
    }
  }
}

// A ratified plan shows its newcomers connected, and the news can outrun the reports that it came
// from. So where a newcomer's link still looks broken from here, joining counts as a step forward.
pub fn LinkWatch.welcome(edit self, newcomer: Player, now: Duration) {
  for peer in 0..max_players {
    if @apart_since(newcomer, peer) is none { continue }
    edit end = @ends[newcomer][peer]
    end = LinkEnd {
      stage: end?.stage else stage_of(:silent),
      advanced: now,
      round_trip: end?.round_trip,
    }
  }
}

pub fn LinkWatch.connected_since(self, a: Player, b: Player) -> Duration? {
  if @spell(a, b) is :connected(since) { since } else { none }
}

pub fn LinkWatch.apart_since(self, a: Player, b: Player) -> Duration? {
  if @spell(a, b) is :apart(since) { since } else { none }
}

fn LinkWatch.spell(self, a: Player, b: Player) -> Spell { @spells[max(a, b)][min(a, b)] }

// Returns when `player`'s end of its link to `peer` last took a step forward.
pub fn LinkWatch.last_step(self, player: Player, peer: Player) -> Duration? {
  @ends[player][peer]?.advanced
}

// This goes by the last round trip that each end measured, even if its link has since been cut.
pub fn LinkWatch.slowest_round_trip(self, members: Group) -> Duration {
  var slowest = 0s
  players = members.players()
  for player in players {
    for peer in players {
      if @ends[player][peer]?.round_trip is some(measured) { slowest = max(slowest, measured) }
    }
  }

  slowest
}

pub fn LinkWatch.is_quick(self, members: Group) -> Bool {
  @slowest_round_trip(members) <= quick_round_trip
}

pub spec fn LinkWatch.has_link(self, a: Player, b: Player) -> Bool { @spell(a, b) is :connected(_) }

table stage_of(link: Link) -> Int {
  :silent     => 0
  :one_way    => 1
  :two_way(_) => 2
}
