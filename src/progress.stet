// Tells a link that's broken from one that may yet connect, by how its reports have been changing.
import ./group { Group, Player, max_players }
import ./links { Link, Reports }
import ./monitor { silence_limit }

// A change has to last this long before it's acted on. That rides out hiccups, and gives every
// report about one failure time to arrive, on quick links.
pub const settling_time = 2s

// A pair takes three trips to connect: one to hear each other, one to learn of that, and one to
// report it. Each gets as long as a link that has gone quiet gets to come back.
const step_time = silence_limit + settling_time

// A pair that has been apart for this long on end has a dead link, and not one that's flapping.
const dead_time = 5s

// A quick link takes up to 300ms each way.
const quick_round_trip = 600ms

// One end of a link: how far it has come, when it last took a step forward, and the last round trip
// that it measured.
data LinkEnd { stage: Int, advanced: Duration, round_trip: Duration? }

// Both tables are by player, and then by peer.
pub type Progress {
  // An end that has never been reported is none.
  ends: [[LinkEnd?; max_players]; max_players] = [[none; max_players]; max_players],
  // A pair that connects is none.
  apart_since: [[Duration?; max_players]; max_players] = [[none; max_players]; max_players],
}

pub fn Progress.new() -> Progress { Progress {} }

pub fn Progress.observe(edit self, reports: Reports, now: Duration) {
  for player in 0..max_players {
    for peer in 0..max_players {
      if peer == player { continue }
      edit since = @apart_since[player][peer]
      since = if reports.delay(player, peer) is none { since else now } else { none }

      // A first report counts as a step forward, whatever it says, since every link starts silent.
      report = reports.by_player[player] else continue
      stage = stage_of(report[peer])
      edit end = @ends[player][peer]
      advanced = if end is some(known) and stage <= known.stage { known.advanced } else { now }
      round_trip = if report[peer] is :two_way(measured) { measured } else { end?.round_trip }
      end = LinkEnd { stage, advanced, round_trip }
    }
  }
}

// A ratified plan shows its newcomers connected, and the news can outrun the reports that it came
// from. So where a newcomer's link still looks broken from here, joining counts as a step forward.
pub fn Progress.welcome(edit self, newcomer: Player, now: Duration) {
  for peer in 0..max_players {
    if @apart_since[newcomer][peer] is none { continue }
    edit end = @ends[newcomer][peer]
    end = LinkEnd {
      stage: end?.stage else stage_of(:silent),
      advanced: now,
      round_trip: end?.round_trip,
    }
  }
}

// Returns how much longer than on quick links the news of one failure can take to come in. That's
// three slow trips: the last packets cross a link that's been cut, and then the report of its
// silence is relayed to a slow player and on from it.
pub fn Progress.lag(self, members: Group) -> Duration {
  var slowest = 0s
  players = members.players()
  for player in players {
    for peer in players {
      if @ends[player][peer]?.round_trip is some(measured) { slowest = max(slowest, measured) }
    }
  }

  // One direction may take the whole round trip, but a working link takes no more than a step.
  if slowest > quick_round_trip { min(slowest, step_time) * 3 } else { 0s }
}

pub fn Progress.has_dead_link(self, members: Group, now: Duration) -> Bool {
  players = members.players()
  players.any(a => players.any(b => @apart_since[a][b] is some(since) and now - since >= dead_time))
}

// Whether two of `members` don't connect, but have only just come apart or come a step closer.
pub fn Progress.is_in_doubt(self, members: Group, now: Duration) -> Bool {
  players = members.players()
  lag = @lag(members)
  players.any(player => players.any(peer => @may_yet_connect(player, peer, lag, now)))
}

fn Progress.may_yet_connect(
  self,
  player: Player,
  peer: Player,
  lag: Duration,
  now: Duration,
) -> Bool {
  since = @apart_since[player][peer] else return false
  now - since < settling_time + lag
    or (@ends[player][peer] is some(end) and now - end.advanced < step_time)
}

table stage_of(link: Link) -> Int {
  :silent     => 0
  :one_way    => 1
  :two_way(_) => 2
}
