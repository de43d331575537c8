// Measures one console's links, and exchanges link reports with its peers. Consoles share no clock,
// so a time is only ever compared with others from the same console.
import ./group { Group, Player, max_players }
import ./links { Link, Report, Reports }

// A link that has been quiet for this long is down, and a report that hasn't been renewed expires.
pub const silence_limit = 1s

// Each console ticks this often, and sends a probe each time.
pub const probe_interval = 100ms

pub data DatedReport {
  written: Duration,
  report: Report,
  has_gaps: Bool,  // Its author has lately missed a probe.
  is_asking: Bool = false,
}

// What a console broadcasts. A member passes on other consoles' reports along with its own.
pub data Probe {
  sender: Player,
  sent: Duration,
  // For each peer that the sender hears: the `sent` of its last probe, plus how long that was held.
  echoes: [Duration?; max_players],
  reports: [DatedReport?; max_players],
}

pub fn Probe.is_request(self) -> Bool { @reports[@sender] is some(own) and own.is_asking }

// The newest probe from one peer. `last_heard` also counts older probes that arrived after it.
data Contact { arrived: Duration, sent: Duration, link: Link, last_heard: Duration }

// The newest report by one peer. It's kept once it has expired, so that a copy can't revive it.
data HeldReport { arrived: Duration, dated: DatedReport }

pub type Monitor {
  me: Player,
  contacts: [Contact?; max_players] = [none; max_players],
  held: [HeldReport?; max_players] = [none; max_players],
  last_gap: Duration? = none,  // When a probe last arrived without the one before it.
}

pub fn Monitor.new(me: Player) -> Monitor { Monitor { me } }

pub fn Monitor.probe(self, now: Duration) -> Probe {
  var probe = Probe {
    sender: @me,
    sent: now,
    echoes: [none; max_players],
    reports: [none; max_players],
  }

  for peer in 0..max_players {
    probe.echoes[peer] =
      @live_contact(peer, now).map(contact => contact.sent + (now - contact.arrived))
    probe.reports[peer] = @live_report(peer, now)
  }

  probe
}

// Returns an asker's probe.
pub fn Monitor.request(self, now: Duration) -> Probe {
  var probe = Probe { ..@probe(now), reports: [none; max_players] }
  probe.reports[@me] = DatedReport { ..@dated_report(now), is_asking: true }
  probe
}

pub fn Monitor.receive(edit self, probe: Probe, now: Duration) {
  if edit @contacts[probe.sender] is some(known) and known.sent >= probe.sent {
    // An overtaken probe is out of date, but it shows that the link hasn't gone quiet.
    known.last_heard = now
  } else {
    if @contacts[probe.sender] is some(last) and probe.sent - last.sent > probe_interval {
      @last_gap = now
    }

    link: Link = if probe.echoes[@me] is some(echo) { :two_way(now - echo) } else { :one_way }
    @contacts[probe.sender] = Contact { arrived: now, sent: probe.sent, link, last_heard: now }
  }

  for author in 0..max_players {
    dated = probe.reports[author] else continue
    is_old = @held[author] is some(known) and known.dated.written >= dated.written
    if not is_old { @held[author] = HeldReport { arrived: now, dated } }
  }
}

// Returns the reports that haven't expired, which always include this console's own.
pub fn Monitor.reports(self, now: Duration) -> Reports {
  var reports = Reports { by_player: [none; max_players] }
  for author in 0..max_players {
    reports.by_player[author] = @live_report(author, now)?.report
  }

  reports
}

// Returns those whose latest report asks for a seat, unless they're already among `members`.
pub fn Monitor.askers(self, members: Group) -> Group {
  Group.matching(
    player => not members.has(player) and @held[player] is some(held) and held.dated.is_asking
  )
}

// Whether any of `members` has lately missed a probe, so that a round trip may be out of date. A
// member with no live report counts too, since nothing of theirs has arrived for a whole second.
pub fn Monitor.has_gaps(self, members: Group, now: Duration) -> Bool {
  members.players().any(member => match @live_report(member, now) {
    some(dated) => dated.has_gaps
    none => true
  })
}

fn Monitor.live_contact(self, peer: Player, now: Duration) -> Contact? {
  contact = try @contacts[peer]
  if now - contact.last_heard < silence_limit { contact } else { none }
}

fn Monitor.live_report(self, author: Player, now: Duration) -> DatedReport? {
  if author == @me { return @dated_report(now) }
  held = try @held[author]
  if now - held.arrived < silence_limit { held.dated } else { none }
}

fn Monitor.dated_report(self, now: Duration) -> DatedReport {
  var has_gaps = @last_gap is some(time) and now - time < silence_limit
  for peer in 0..max_players {
    if @live_contact(peer, now) is some(contact) and now - contact.arrived > probe_interval {
      has_gaps = true
    }
  }

  DatedReport { written: now, report: @own_report(now), has_gaps }
}

fn Monitor.own_report(self, now: Duration) -> Report {
  var report: Report = [:silent; max_players]
  for peer in 0..max_players {
    if @live_contact(peer, now) is some(contact) { report[peer] = contact.link }
  }

  report
}
