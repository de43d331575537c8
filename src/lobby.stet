// Tells which askers are ready to join, by how long one console's reports have shown them
// connected.
import ./group { Group, Player, max_players, nobody }
import ./link_watch { LinkWatch }

// An asker is ready once it has connected with everyone who stays for this long on end.
const probation = 3s

// A plan that removes nobody waits this much longer, so that askers are weighed together.
const gathering_time = 2s

pub type Lobby { asking_since: [Duration?; max_players] = [none; max_players] }

pub fn Lobby.new() -> Lobby { Lobby {} }

pub fn Lobby.observe(edit self, askers: Group, now: Duration) {
  claim every player: Player { @has_asker(player) == askers.has(player) }

  for player in 0..max_players {
    edit asking = @asking_since[player]
    asking = if askers.has(player) { asking else now } else { none }
  }
}

pub fn Lobby.ready(self, staying: Group, links: LinkWatch, now: Duration) -> Group {
  claim every asker: Player, member: Player {
    if result.has(asker) {
      @has_asker(asker) and (links.has_link(asker, member) or not staying.has(member))
    }
  }

  Group.matching(asker => @ready_at(asker, staying, links) is some(time) and time <= now)
}

// Whether it's time for a plan that only admits.
pub fn Lobby.is_due(self, members: Group, links: LinkWatch, now: Duration) -> Bool {
  claim if result {
    any player in 0..max_players { @has_asker(player) }
  }

  claim if result { @ready(members, links, now) != nobody }

  @ready(members, links, now - gathering_time) != nobody
}

// Returns when `asker` became ready, or will if its links hold. Each link is timed by itself, since
// who stays can change at any moment.
fn Lobby.ready_at(self, asker: Player, staying: Group, links: LinkWatch) -> Duration? {
  var time = try @asking_since[asker]
  for member in 0..max_players {
    if not staying.has(member) { continue }
    connected = try links.connected_since(asker, member)
    time = max(time, connected + probation)
  }

  time
}

pub spec fn Lobby.has_asker(self, player: Player) -> Bool { @asking_since[player] is not none }
