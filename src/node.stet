// The rules that each console follows. At each tick it shows its reports to its timers, asks them
// whether there's a goal to vote on, and campaigns for it. What's safe to vote for is left to
// Membership. The caller supplies the clock and the network: it calls `tick` once every
// `probe_interval`, sends the result to every peer unless the console `is_silent`, and passes
// whatever arrives to `receive`.
import ./choice { can_stay, is_supported }
import ./election { Ballot, Ratification, Vote }
import ./group { Group, Player, nobody }
import ./hosting { HostWatch, Margin, is_slow }
import ./link_watch { LinkWatch }
import ./links { Reports }
import ./lobby { Lobby }
import ./membership { Gossip, Membership }
import ./monitor { Monitor, Probe, silence_limit }
import ./pacing { Goal, Pacer }
import ./plan { Plan }
import ./staleness { PlanWatch }
import ./steps { is_hearing, is_own_step }
import ./trouble { Trouble, news_lag }

pub data Packet { gossip: Gossip, probe: Probe }

// `session` is the one that's being elected.
pub type Event =
  | opened(session: Int, Ballot)
  | proposed(session: Int, Vote, taken_from: Ballot?)
  | ratified(session: Int, Ratification)  // It counted the majority itself.
  | learned(session: Int, from: Player)

pub type Status =
  | playing      // Every pair in its session connects.
  | deciding     // Somebody has to leave.
  | no_majority  // It hears from too few of its session to change anything.
  | unheard      // It hears from enough of them, but too few hear it.
  | left
  | never_asked               // It's a guest that hasn't asked for a seat.
  | waiting(unlinked: Group)  // It's asking, and has no two-way link with these members.

// What a console does next about its goal.
type Tactic = propose | open_ballot | wait

// One console.
pub type Node {
  pub readonly membership: Membership,
  first_host: Player,
  is_guest: Bool,
  wants_seat: Bool = false,
  monitor: Monitor,
  link_watch: LinkWatch = LinkWatch.new(),
  lobby: Lobby = Lobby.new(),
  host_watch: HostWatch,
  plan_watch: PlanWatch = PlanWatch.new(),
  trouble: Trouble? = none,
  pacer: Pacer = Pacer.new(),
}

pub fn Node.new(me: Player, founders: Group, first_host: Player, margin: Margin?) -> Node {
  Node {
    membership: Membership.new(me, founders),
    first_host,
    is_guest: not founders.has(me),
    monitor: Monitor.new(me),
    host_watch: HostWatch.new(margin),
  }
}

// From now on, it asks for a seat whenever it knows that it has none.
pub fn Node.want_seat(edit self) { @wants_seat = true }

pub fn Node.host(self) -> Player { @membership.history.last()?.vote.plan.host else @first_host }
pub fn Node.is_asking(self) -> Bool { @wants_seat and not @membership.is_member() }
pub fn Node.is_silent(self) -> Bool { @is_guest and not @wants_seat }

// Returns what a player is told. `now` counts from the console's start. Every link is reported
// silent at first, but none is down until it has been quiet for the whole limit, so until then a
// member is told that it's playing.
pub fn Node.shown_status(self, now: Duration) -> Status {
  if @membership.is_member() and now < silence_limit { return :playing }
  @status_by(@monitor.reports(now))
}

// Returns what the console acts on, which makes no exception for the first second. `tick` relies
// on :playing to mean that every pair connects, and has to time trouble from the first reports, or
// a link that's broken from the start could be dealt with later.
fn Node.status_by(self, reports: Reports) -> Status {
  claim if is_supported(@membership.members(), @membership.members(), reports) {
    result is not :deciding
  }

  claim every side: Group {
    if side.has(@membership.election.me)
        and not side.is_majority_of(@membership.members())
        and reports.is_cut_off(side, @membership.members()) {
      result is not :deciding | :playing
    }
  }

  claim @membership.is_member() or result is not :deciding | :playing

  if @is_silent() { return :never_asked }
  if @is_asking() { return :waiting(@unlinked_members(reports)) }
  if not @membership.is_member() { return :left }

  // That's the usual case, and it needs no plan.
  if can_stay(@membership.members(), @membership.members(), reports) { return :playing }
  plan = @best_plan(reports)
  reporters = Group.matching(player => plan.reports.has_report_from(player))
  if not reporters.is_majority_of(plan.previous) { return :no_majority }
  if not plan.audience.is_majority_of(plan.previous) { return :unheard }
  :deciding
}

fn Node.unlinked_members(self, reports: Reports) -> Group {
  own = reports.by_player[@membership.election.me] else panic("a console has its own report")
  Group.matching(peer => @membership.members().has(peer) and own[peer] is not :two_way(_))
}

// A console that has left goes on sending, since it may be the only one to know of a ratification.
pub fn Node.tick(edit self, now: Duration, edit events: List<Event>) -> Packet {
  // A console only changes its Membership by the steps that are proved safe, and sends it as it is.
  claim is_own_step(old @membership, @membership) and @membership.remembers(old @membership)
  claim @membership.says(result.gossip)
  claim @bears_out_new(events, old events)

  // A plan that it doesn't take over has its own reports, and names it as the first proposer.
  claim @proposed_only_from(@monitor.reports(now), old @membership)

  // Unless somebody leaves or joins, its own plan takes hosting to a member who gains the margin.
  claim if @new_plan(old @membership) is some(plan) and plan.keeps_roster() {
    @host_watch.margin is some(margin) and plan.gain_over(old @host()) >= margin
  }

  // It neither opens a ballot nor proposes while its reports have every pair connected, nobody is
  // asking, and the host isn't slow.
  claim if @monitor.askers((old @membership).members()) == nobody
      and not (@host_watch.margin is some(margin)
        and is_slow(old @host(), (old @membership).members(), @monitor.reports(now), margin))
      and is_supported(
        (old @membership).members(),
        (old @membership).members(),
        @monitor.reports(now),
      ) {
    @membership == old @membership
  }

  // Nor while they put it on a side that has no majority, and that nobody else hears.
  claim every side: Group {
    if side.has((old @membership).election.me)
        and not side.is_majority_of((old @membership).members())
        and @monitor.reports(now).is_cut_off(side, (old @membership).members()) {
      @membership == old @membership
    }
  }

  // An asker calls no vote, and sends no report but its own.
  claim if old @is_asking() {
    @membership == old @membership and every author: Player {
      author == result.probe.sender or result.probe.reports[author] is none
    }
  }

  reports = @monitor.reports(now)
  status = @status_by(reports)
  @observe(status, reports, now)
  if @goal(status, now) is some(goal) {
    spec askers = @lobby.ready(@membership.members(), @link_watch, now)
    proof group.has_somebody(askers)
    prove every asker: Player {
      if askers.has(asker) {
        not @membership.members().has(asker)
          and reports.connects_with_all(asker, @membership.members())
      }
    }

    // So only a change of host can keep the roster, and that needs a slow host.
    prove goal is :change_host or not @has_no_roster_change(goal, reports, now)
    @campaign(goal, reports, now, edit events)
  }

  probe = if @is_asking() { @monitor.request(now) } else { @monitor.probe(now) }
  Packet { gossip: @membership.gossip(), probe }
}

// This takes two steps: it hears the packet, and then counts the votes. The result is the state
// between them, which only proofs can read.
pub fn Node.receive(
  edit self,
  packet: Packet,
  now: Duration,
  edit events: List<Event>,
) -> ignorable ProofOnly<Membership> {
  claim is_hearing(old @membership, result, packet.gossip) and is_own_step(result, @membership)
  claim @membership.remembers(old @membership)
  claim @bears_out_new(events, old events)

  // It never opens a ballot or proposes. A new promise or vote is one that the packet carried.
  claim @membership.election.own()
    .is_copied((old @membership).election.own(), packet.gossip.stances)

  sender = packet.probe.sender
  session = @membership.session()
  members = @membership.members()
  ballot = @membership.election.ballot()
  @membership.hear(packet.gossip)
  if @membership.session() > session {
    events.push(:learned(@membership.session(), sender))
  } else if @membership.election.ballot() > ballot {
    @pacer.restart_clock(now)
  }

  spec between = @membership
  @count_votes(edit events)
  if @membership.session() > session { @begin_session(members, now) }
  if @membership.members().has(sender) or packet.probe.is_request() {
    @monitor.receive(packet.probe, now)
  }

  proof_only(between)
}

// Opens a ballot at once. Its plan still has to wait until it's ripe or due, as any other does.
pub fn Node.open_ballot(edit self, now: Duration, edit events: List<Event>) {
  claim is_own_step(old @membership, @membership) and @membership.remembers(old @membership)
  claim @bears_out_new(events, old events)

  // It proposes nothing.
  claim @membership.election.own().vote == (old @membership).election.own().vote

  if not @membership.is_member() { return }
  @membership.open_ballot()
  @pacer.restart_clock(now)
  events.push(:opened(@membership.session() + 1, @membership.election.ballot()))
}

fn Node.observe(edit self, status: Status, reports: Reports, now: Duration) {
  claim @host_watch.margin == old @host_watch.margin
  claim @host_watch.sees_slow_host()
    == (@host_watch.margin is some(margin)
      and is_slow(@host(), @membership.members(), reports, margin))
  claim every player: Player {
    @lobby.has_asker(player) == @monitor.askers(@membership.members()).has(player)
  }

  claim every a: Player, b: Player {
    if @link_watch.has_link(a, b) and a != b { reports.delay(a, b) is not none }
  }

  members = @membership.members()
  @link_watch.observe(reports, now)
  @lobby.observe(@monitor.askers(members), now)
  @host_watch.observe(@host(), members, reports, now)
  @plan_watch.observe(@membership.election.stances, status is :playing, now)
  match status {
    :deciding => {
      best = @best_plan(reports).staying
      var trouble = @trouble.take() else Trouble.new(best, now)
      trouble.observe(best, members, @link_watch, now)
      @trouble = trouble
    }
    :no_majority | :unheard => if @trouble is some(trouble) { @trouble = trouble.paused(now) }
    :playing | :left | :never_asked | :waiting(_) => @trouble = none
  }

  if @trouble is none { @pacer.forget_removals() }
}

// Returns what it's time to call a vote for, if anything.
fn Node.goal(self, status: Status, now: Duration) -> Goal? {
  members = @membership.members()
  match status {
    :deciding
      if @trouble is some(trouble)
        and trouble.is_ripe(members, @membership.standing(), @link_watch, now) => :remove
    :playing if @lobby.is_due(members, @link_watch, now) => :admit
    :playing if @host_watch.is_due(now) => :change_host
    else => none
  }
}

fn Node.campaign(edit self, goal: Goal, reports: Reports, now: Duration, edit events: List<Event>) {
  claim is_own_step(old @membership, @membership) and @membership.remembers(old @membership)
  claim @bears_out_new(events, old events)
  claim @proposed_only_from(reports, old @membership)
  claim if @new_plan(old @membership) is some(plan) and plan.keeps_roster() {
    plan.members == (old @membership).members()
      and plan.reports == reports
      and (old self).has_no_roster_change(goal, reports, now)
  }

  match @tactic(goal, now) {
    :propose => @propose(@plan_for(goal, reports, now), now, edit events)
    :open_ballot => {
      @open_ballot(now, edit events)
      @pacer.count_ballot(goal)
    }
    :wait => {}
  }
}

fn Node.tactic(self, goal: Goal, now: Duration) -> Tactic {
  if @membership.election.can_propose() {
    return if @is_ballot_fit_for(goal, now) { :propose } else { :open_ballot }
  }

  lag = news_lag(@membership.members(), @link_watch)
  if @pacer.is_ballot_running(goal, lag, now) { :wait } else { :open_ballot }
}

// Lost probes or slow links can make a spike seem to last until a change of host is due. A ballot
// that's opened after that takes a round trip to be backed, which brings fresher reports. An
// earlier one skips that, so it will only do if the links are quick and losing nothing.
fn Node.is_ballot_fit_for(self, goal: Goal, now: Duration) -> Bool {
  members = @membership.members()
  match goal {
    :remove | :admit => true
    :change_host => (@pacer.ballot_since is some(opened) and @host_watch.is_due(opened))
      or (@link_watch.is_quick(members) and not @monitor.has_gaps(members, now))
  }
}

fn Node.plan_for(self, goal: Goal, reports: Reports, now: Duration) -> Plan {
  claim result.previous == @membership.members() and result.reports == reports
  claim result.proposer == @membership.election.me and result.standing == @membership.standing()
  claim if result.keeps_roster() { @has_no_roster_change(goal, reports, now) }

  plan = @best_plan(reports)
  match goal {
    :remove | :admit => plan.admitting(@lobby.ready(plan.staying, @link_watch, now))
    :change_host => plan
  }
}

fn Node.propose(edit self, plan: Plan, now: Duration, edit events: List<Event>) {
  claim is_own_step(old @membership, @membership) and @membership.remembers(old @membership)
  claim @bears_out_new(events, old events)

  is_stale =
    @membership.election.latest_vote() is some(earlier) and @plan_watch.is_stale(earlier.plan)
  taken_from = @membership.propose(plan, is_stale)
  election = @membership.election
  vote = election.stances[election.me].vote else panic("a proposer votes for its own plan")
  events.push(:proposed(@membership.session() + 1, vote, taken_from))
  @pacer.restart_clock(now)
}

fn Node.count_votes(edit self, edit events: List<Event>) {
  won = @membership.count_votes() else return
  events.push(:ratified(@membership.session(), won))
}

fn Node.begin_session(edit self, previous: Group, now: Duration) {
  @trouble = none
  @host_watch.restart()
  @plan_watch = PlanWatch.new()
  @pacer = Pacer.new()
  for member in @membership.members().players() {
    if not previous.has(member) { @link_watch.welcome(member, now) }
  }
}

fn Node.best_plan(self, reports: Reports) -> Plan {
  Plan.of(@membership.members(), @membership.standing(), @membership.election.me, reports)
    else panic("a member has its own report")
}

// Any new vote since `before` is for an earlier vote's plan, or this console's own from `reports`.
pub spec fn Node.proposed_only_from(self, reports: Reports, before: Membership) -> Bool {
  if @membership.election.own().vote is some(vote) and vote != before.election.own().vote {
    before.election.latest_vote()?.plan == vote.plan
      or (before.election.is_free()
        and vote.plan.proposer == before.election.me
        and vote.plan.reports == reports
        and vote.plan.standing == before.standing())
  }
}

// The plan that this console has put to the vote since `before`, unless it took that over.
pub spec fn Node.new_plan(self, before: Membership) -> Plan? {
  vote = try @membership.election.own().vote
  if vote == before.election.own().vote or before.election.latest_vote()?.plan == vote.plan {
    return none
  }

  vote.plan
}

// Every pair connects, and no asker that would be weighed for `goal` could join.
spec fn Node.has_no_roster_change(self, goal: Goal, reports: Reports, now: Duration) -> Bool {
  members = @membership.members()
  is_supported(members, members, reports) and every asker: Player {
    if goal is not :change_host and @lobby.ready(members, @link_watch, now).has(asker) {
      members.has(asker) or not reports.connects_with_all(asker, members)
    }
  }
}

// Each ratification that has been added to `events` is in this console's history.
pub spec fn Node.bears_out_new(self, events: [Event], before: [Event]) -> Bool {
  every at in before.size..events.size { @bears_out(events[at]) }
}

pub spec fn Node.bears_out(self, event: Event) -> Bool {
  if event is :ratified(session, won) {
    2 <= session <= @membership.history.size + 1 and @membership.history[session - 2] == won
  }
}
