// Tells when a removal is ripe for a vote. There are two ways for it to ripen:
// - It settles. The best group stays the same for a while, and no broken link may yet connect.
// - It's overdue, because flapping links have kept it from settling. It then only waits for the
//   best group to be as good as any that was seen lately.
// Both take longer beside a slow link, over which the news of a failure comes late.
import ./group { Group, Player, Standing }
import ./link_watch { LinkWatch }
import ./monitor { silence_limit }

// A change has to last this long before it's acted on. That rides out hiccups, and gives every
// report about one failure time to arrive, on quick links.
const settling_time = 2s

// A pair takes three trips to connect: one to hear each other, one to learn of that, and one to
// report it. Each gets as long as a link that has gone quiet gets to come back.
const step_time = silence_limit + settling_time

// Trouble that hasn't settled for this long is overdue. The best groups are remembered as long.
const max_churn = 10s

// A pair that has been apart for this long on end has a dead link, and not one that's flapping.
const dead_time = 5s

// Trouble is forgotten once the majority has been gone for this long.
const max_pause = 10s

// A spell in which somebody has to leave. It's paused while there's no majority to vote on it.
pub type Trouble {
  best: Group,
  best_since: Duration,
  churn_since: Duration,  // When it began or was last settled, moved on by each pause since.
  recent: Map<Group, Duration> = Map(),  // When each group was last the best, moved on likewise.
  paused_since: Duration? = none,
  is_settled: Bool = false,
}

pub fn Trouble.new(best: Group, now: Duration) -> Trouble {
  Trouble { best, best_since: now, churn_since: now }
}

// `best` is the best group that could stay, out of `members`.
pub fn Trouble.observe(edit self, best: Group, members: Group, links: LinkWatch, now: Duration) {
  // After a pause it has to settle again, or the first reports from a healing split would be acted
  // on at once. The churn goes on from where it was, so that a flapping majority still decides.
  if @paused_since.take() is some(since) {
    @best_since = now
    @churn_since += now - since
    for _, edit seen in @recent { seen += now - since }
  }

  if best != @best {
    @best = best
    @best_since = now
  }

  @recent[best] = now
  @recent.retain((_, seen) => now - seen < max_churn)
  @is_settled = now - @best_since >= settling_time and not is_in_doubt(members, links, now)
  if @is_settled { @churn_since = now }
}

pub fn Trouble.paused(self, now: Duration) -> Trouble? {
  since = @paused_since else now
  if now - since < max_pause { Trouble { ..self, paused_since: since } } else { none }
}

pub fn Trouble.is_ripe(
  self,
  members: Group,
  standing: Standing,
  links: LinkWatch,
  now: Duration,
) -> Bool {
  if @is_settled { return true }

  // The wait for news over slow links doesn't count as churn.
  is_overdue = now - @churn_since >= max_churn + news_lag(members, links)
  is_overdue and not @has_seen_better(standing, has_dead_link(members, links, now))
}

// Links come back one by one after an outage, so a poor group can be the best for a moment. Winning
// a tie only counts beside a dead link, or a long-standing player with heavy loss would be waited
// for until a lucky moment let them push somebody else out.
fn Trouble.has_seen_better(self, standing: Standing, is_beside_dead_link: Bool) -> Bool {
  @recent.any((other, _) => if is_beside_dead_link {
    other.outranks(@best, standing)
  } else {
    other.size() > @best.size()
  })
}

// Returns how much longer than on quick links the news of one failure can take to come in. That's
// three slow trips: the last packets cross a link that's been cut, and then the report of its
// silence is relayed to a slow player and on from it.
pub fn news_lag(members: Group, links: LinkWatch) -> Duration {
  if links.is_quick(members) { return 0s }

  // One direction may take the whole round trip, but a working link takes no more than a step.
  min(links.slowest_round_trip(members), step_time) * 3
}

// Whether two of `members` don't connect, but have only just come apart or come a step closer.
fn is_in_doubt(members: Group, links: LinkWatch, now: Duration) -> Bool {
  players = members.players()
  lag = news_lag(members, links)
  players.any(player => players.any(peer => may_yet_connect(player, peer, links, lag, now)))
}

fn may_yet_connect(
  player: Player,
  peer: Player,
  links: LinkWatch,
  lag: Duration,
  now: Duration,
) -> Bool {
  since = links.apart_since(player, peer) else return false
  now - since < settling_time + lag
    or (links.last_step(player, peer) is some(time) and now - time < step_time)
}

fn has_dead_link(members: Group, links: LinkWatch, now: Duration) -> Bool {
  players = members.players()
  players.any(
    a => players.any(b => links.apart_since(a, b) is some(since) and now - since >= dead_time)
  )
}
