// What consoles report about their links.
import ./group { Group, Player, max_players }

// A link, as the console at one end sees it.
pub type Link =
  | silent             // It doesn't hear the peer.
  | one_way            // It hears the peer, but the peer doesn't hear it.
  | two_way(Duration)  // They hear each other, and this is the round trip.

// One console's links, by peer. Its entry for itself is ignored.
pub type Report = [Link; max_players]

// The reports that one console has collected. A report that's missing or has expired is none.
pub data Reports { by_player: [Report?; max_players] }

// Returns the slower of a pair's two measurements, or none unless both report a two-way link. A
// player who has reported has no delay to itself.
pub fn Reports.delay(self, a: Player, b: Player) -> Duration? {
  claim (result is not none) == (@vouches(a, b) and @vouches(b, a))
  claim if a == b and result is some(delay) { delay == 0s }
  claim if a != b
      and @by_player[a] is some(report_a)
      and report_a[b] is :two_way(seen_by_a)
      and @by_player[b] is some(report_b)
      and report_b[a] is :two_way(seen_by_b) {
    result == max(seen_by_a, seen_by_b)
  }

  from_a = try @by_player[a]
  from_b = try @by_player[b]
  if a == b { return 0s }
  (:two_way(there), :two_way(back)) = (from_a[b], from_b[a]) else return none
  max(there, back)
}

pub fn Reports.connects_with_all(self, player: Player, group: Group) -> Bool {
  claim result == every peer: Player {
    if group.has(peer) { @delay(player, peer) is not none }
  }

  for peer in 0..max_players {
    if group.has(peer) and @delay(player, peer) is none { return false }
  }

  true
}

pub fn Reports.has_report_from(self, player: Player) -> Bool { @by_player[player] is not none }

// Returns `speaker`, and the members of `pool` that its packets reach by any route among them.
pub fn Reports.audience(self, speaker: Player, pool: Group) -> Group {
  // It's the smallest side that has the speaker and is cut off.
  claim result.has(speaker) and @is_cut_off(result, pool)
  claim every side: Group, player: Player {
    if side.has(speaker) and @is_cut_off(side, pool) and result.has(player) { side.has(player) }
  }

  var reached = Group.matching(player => player == speaker)
  loop {
    wider = Group.matching(
      player => reached.has(player) or (pool.has(player) and @hears_any(player, reached))
    )
    if wider == reached { return reached }
    reached = wider
  }
}

fn Reports.hears_any(self, listener: Player, speakers: Group) -> Bool {
  claim result == any speaker in 0..max_players {
    speakers.has(speaker) and @link(listener, speaker) is some(:one_way | :two_way(_))
  }

  report = @by_player[listener] else return false
  for speaker in 0..max_players {
    if speakers.has(speaker) and report[speaker] is not :silent { return true }
  }

  false
}

// What `reporter` says of its link to `peer`, if it has reported.
pub spec fn Reports.link(self, reporter: Player, peer: Player) -> Link? {
  if @by_player[reporter] is some(report) { report[peer] } else { none }
}

// No other member of `pool` reports hearing anybody on `side`.
pub spec fn Reports.is_cut_off(self, side: Group, pool: Group) -> Bool {
  every speaker: Player, listener: Player {
    if side.has(speaker) and pool.has(listener) and not side.has(listener) {
      @link(listener, speaker) is none | some(:silent)
    }
  }
}

// `speaker`'s packets get to `listener`, directly or through members of `pool`, so there's no way
// to cut the one off from the other.
pub spec fn Reports.reaches(self, speaker: Player, listener: Player, pool: Group) -> Bool {
  every side: Group {
    if side.has(speaker) and @is_cut_off(side, pool) { side.has(listener) }
  }
}

pub proof fn neighbors_are_reached_alike(
  reports: Reports,
  speaker: Player,
  a: Player,
  b: Player,
  pool: Group,
) {
  claim if pool.has(a) and pool.has(b) and reports.delay(a, b) is not none {
    reports.reaches(speaker, a, pool) == reports.reaches(speaker, b, pool)
  }
}

spec fn Reports.vouches(self, reporter: Player, peer: Player) -> Bool {
  @by_player[reporter] is some(report) and (reporter == peer or report[peer] is :two_way(_))
}
