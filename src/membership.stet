// One console's record of the sessions so far, and its part in electing the next. Each session's
// members are the electorate for its successor. Nothing here depends on time.
import ./election { Ballot, Election, Ratification, Stance, Stances }
import ./group { Group, Player, Standing }
import ./plan { Plan }

// The founders play session 1, and `history[n]` ended session n + 1 and began session n + 2.
// Players who keep coming back make it long, so packets share it instead of copying it.
pub type History = Frozen<List<Ratification>>

pub type Membership { pub readonly history: History, pub readonly election: Election }
  // A console with no seat has no promise or vote to send, of its own or anybody else's.
  claim @election.electorate.has(@election.me)
    or every stance in @election.stances { stance == Stance {} }

// What a console tells the others. The stances are about the session that follows the history.
pub type Gossip { pub readonly history: History, pub readonly stances: Stances }

pub fn Membership.new(me: Player, founders: Group) -> Membership {
  Membership { history: Frozen.of(List<Ratification>()), election: Election.new(me, founders) }
}

pub fn Membership.session(self) -> Int { @history.size + 1 }
pub fn Membership.members(self) -> Group { @election.electorate }
pub fn Membership.is_member(self) -> Bool { @members().has(@election.me) }

pub fn Membership.standing(self) -> Standing {
  claim every a: Player, b: Player {
    result.is_ahead(a, b) == match @history.last() {
      some(won) => won.vote.plan.standing.is_ahead_with(won.vote.plan.joining, a, b)
      none => a < b
    }
  }

  @history.last()?.vote.plan.next_standing() else Standing {}
}

pub fn Membership.gossip(self) -> Gossip {
  Gossip { history: @history, stances: @election.stances }
}

// Whether `gossip` is exactly what this console knows.
pub spec fn Membership.says(self, gossip: Gossip) -> Bool {
  gossip.history == @history and gossip.stances == @election.stances
}

// No session has been forgotten since `before`, nor a promise or a vote in the current one. A vote
// only gives way to one in the same ballot or a higher one.
pub spec fn Membership.remembers(self, before: Membership) -> Bool {
  @election.me == before.election.me
    and @history.size >= before.history.size
    and every n, won in before.history { @history[n] == won }
    and (@history.size > before.history.size
      or (@election.own().promised >= before.election.own().promised
        and @election.own().voted_in() >= before.election.own().voted_in()))
}

// Catches up with a console that's ahead, or joins in the vote of one that's in the same session.
// A console that has left no longer votes, or passes votes on.
pub fn Membership.hear(edit self, gossip: Gossip) {
  if gossip.history.size > @history.size {
    @history.edit_value(known => known.extend(gossip.history[known.size..]))
    @election = Election.new(@election.me, @history[@history.size - 1].vote.plan.members)
  } else if gossip.history.size == @history.size and @is_member() {
    @election.hear(gossip.stances)
  }
}

pub fn Membership.open_ballot(edit self) {
  if @is_member() { @election.open_ballot() }
}

// Returns the earlier ballot whose plan was proposed in place of `wanted`, if there was one.
pub fn Membership.propose(edit self, wanted: Plan, is_stale: Bool) -> Ballot? {
  require wanted.previous == @members()

  @election.propose(wanted, is_stale)
}

// Starts the next session, if a majority is known to have voted for it.
pub fn Membership.count_votes(edit self) -> ignorable Ratification? {
  outcome = try @election.outcome()
  @history.edit_value(known => known.push(outcome))
  @election = Election.new(@election.me, outcome.vote.plan.members)
  outcome
}
