// One console's part in the vote on one session's successor. This is single-decree Paxos, with two
// differences.
//
// First, consoles don't send requests and replies. Each keeps a table of everyone's latest stance
// and passes the whole table on, so a lost message needs no retry, and a proposer can count the
// votes of consoles that it only reaches through others.
//
// Second, a proposer can drop its backers' latest plan. Paxos would always take that over, and so
// could remove a player for a link that healed long ago. `vote_to_take_over` drops a plan if both
// of these hold:
// - It `has_failed`: the stances show that it can't have had a majority. This alone keeps agreement
//   safe. The proofs say that a proposer `is_free` if the latest plan has failed, or there's none.
// - It `is_stale`: the session has outlived it, by the caller's clock (staleness.stet). This is
//   only timing, and agreement.stet proves that the vote is safe whatever the caller says.
import ./group { Group, Player, max_players }
import ./plan { Plan }

// A ballot is `round * max_players + proposer`, so no two proposers share one. Rounds start at 1,
// and 0 stands for no ballot.
pub type Ballot = Int where it >= 0

pub fn proposer_of(ballot: Ballot) -> Player { ballot % max_players }
pub fn round_of(ballot: Ballot) -> Int { ballot / max_players }

pub data Vote { ballot: Ballot, plan: Plan }

// A console won't vote in any ballot below `promised`, and `vote` is the last one that it cast.
pub data Stance { promised: Ballot = 0, vote: Vote? = none }

pub fn Stance.voted_in(self) -> Ballot {
  if @vote is some(vote) { vote.ballot } else { 0 }
}

fn Stance.is_newer_than(self, other: Stance) -> Bool {
  @promised > other.promised or (@promised == other.promised and @voted_in() > other.voted_in())
}

pub type Stances = [Stance; max_players]

// A vote that's been won, and the majority that this console saw cast it.
pub data Ratification { vote: Vote, voters: Group }

pub type Election {
  pub readonly me: Player,
  pub readonly electorate: Group,
  pub readonly stances: Stances,
}
  claim @stances[@me].voted_in() <= @stances[@me].promised

pub fn Election.new(me: Player, electorate: Group) -> Election {
  Election { me, electorate, stances: [Stance {}; max_players] }
}

// Returns the highest ballot that this console knows of.
pub fn Election.ballot(self) -> Ballot { @stances[@me].promised }

// Outbids every ballot that this console knows of.
pub fn Election.open_ballot(edit self) {
  claim @only_moved_itself(old self) and @own().vote == (old self).own().vote
  claim @ballot() > (old self).ballot() and proposer_of(@ballot()) == @me

  @stances[@me].promised = (round_of(@ballot()) + 1) * max_players + @me
}

// Takes in another console's table, which may be old or a repeat. This console joins in every vote
// that it hasn't promised to stay out of, and backs the highest ballot.
pub fn Election.hear(edit self, heard: Stances) {
  claim @me == old @me and @electorate == old @electorate
  claim may_follow(@own(), (old self).own(), heard) and @own().is_copied((old self).own(), heard)
  claim every player in 0..max_players {
    player == @me or @stances[player] == (old @stances)[player] or @stances[player] == heard[player]
  }

  var mine = @stances[@me]
  for player in 0..max_players {
    stance = heard[player]
    if player != @me and stance.is_newer_than(@stances[player]) { @stances[player] = stance }
    if stance.vote is some(vote) and vote.ballot >= mine.promised {
      mine = Stance { promised: vote.ballot, vote }
    }

    mine.promised = max(mine.promised, stance.promised)
  }

  @stances[@me] = mine
}

// Whether a majority backs this console's own ballot, and it hasn't put a plan to them yet.
pub fn Election.can_propose(self) -> Bool {
  proposer_of(@ballot()) == @me
    and @stances[@me].voted_in() < @ballot()
    and @backers().is_majority_of(@electorate)
}

// Puts a plan to the vote, if `can_propose` allows it. That's `wanted`, unless there's an earlier
// plan to take over, and then the result is the ballot that it came from. `is_stale` is about the
// plan of `latest_vote`.
pub fn Election.propose(edit self, wanted: Plan, is_stale: Bool) -> Ballot? {
  claim @only_moved_itself(old self) and @ballot() == (old self).ballot()
  claim if (old self).can_propose() {
    @own().vote is some(vote)
      and vote.ballot == @ballot()
      and match (old self).vote_to_take_over(is_stale) {
        some(earlier) => vote.plan == earlier.plan
        none => vote.plan == wanted
      }
  } else {
    @own() == (old self).own()
  }

  if not @can_propose() { return none }
  earlier = @vote_to_take_over(is_stale)
  plan = if earlier is some(vote) { vote.plan } else { wanted }
  @stances[@me].vote = Vote { ballot: @ballot(), plan }
  earlier?.ballot
}

// The backers' latest plan may already have been ratified somewhere, so it's taken over. However
// stale it is, it's only dropped if it's known to have failed.
pub fn Election.vote_to_take_over(self, is_stale: Bool) -> Vote? {
  vote = try @latest_vote()
  if is_stale and @has_failed(vote) { none } else { vote }
}

// Whether the vote's plan can never have a majority, in that ballot or an earlier one.
pub fn Election.has_failed(self, vote: Vote) -> Bool {
  not @possible_voters(vote).is_majority_of(@electorate)
}

// Leaves out those who have moved past the vote's ballot, and whose last vote isn't for its plan.
// That can't hide an earlier vote that won, since a plan that wins is in every later vote.
pub fn Election.possible_voters(self, vote: Vote) -> Group {
  Group.matching(
    player => @stances[player].promised <= vote.ballot or @stances[player].vote?.plan == vote.plan
  )
}

// Returns a vote that a majority is known to have cast, if there is one.
pub fn Election.outcome(self) -> Ratification? {
  claim if result is some(won) {
    won.voters.is_majority_of(@electorate)
      and any stance in @stances { stance.vote == won.vote }
      and every player: Player {
        if won.voters.has(player) {
          @electorate.has(player) and @stances[player].voted_in() == won.vote.ballot
        }
      }
  }

  for stance in @stances {
    vote = stance.vote else continue
    voters = Group.matching(
      player => @electorate.has(player) and @stances[player].voted_in() == vote.ballot
    )
    if voters.is_majority_of(@electorate) { return Ratification { vote, voters } }
  }

  none
}

// Returns those who are known to back the highest ballot.
pub fn Election.backers(self) -> Group {
  claim every player: Player {
    result.has(player) == (@stances[player].promised == @ballot())
  }

  Group.matching(player => @stances[player].promised == @ballot())
}

// Returns the backers' vote with the highest ballot.
pub fn Election.latest_vote(self) -> Vote? {
  claim every player in 0..max_players {
    if @stances[player].promised == @ballot() {
      @stances[player].voted_in() <= (result?.ballot else 0)
    }
  }

  claim result is none or any stance in @stances { stance.vote == result }

  var latest = Stance {}
  for stance in @stances {
    if stance.promised == @ballot() and stance.voted_in() > latest.voted_in() { latest = stance }
  }

  latest.vote
}

pub spec fn Election.own(self) -> Stance { @stances[@me] }

// It's the backers' latest plan, or a new one if the console is free to choose.
pub spec fn Election.may_propose(self, plan: Plan) -> Bool {
  @latest_vote()?.plan == plan or (@is_free() and plan.previous == @electorate)
}

// No earlier plan can have been ratified.
pub spec fn Election.is_free(self) -> Bool {
  if @latest_vote() is some(earlier) { @has_failed(earlier) }
}

// Nothing but the console's own stance has changed since `before`.
pub spec fn Election.only_moved_itself(self, before: Election) -> Bool {
  @me == before.me and @electorate == before.electorate and every player in 0..max_players {
    player == @me or @stances[player] == before.stances[player]
  }
}

// The promise hasn't been lowered, and a new vote copies one that was heard, within that promise.
pub spec fn may_follow(next: Stance, before: Stance, heard: Stances) -> Bool {
  next.promised >= before.promised
    and (next.vote == before.vote
      or (next.vote is some(vote)
        and before.promised <= vote.ballot <= next.promised
        and any stance in heard { stance.vote == vote }))
}

// Its promise and its vote, if it has them, each come from `before` or from `heard`.
pub spec fn Stance.is_copied(self, before: Stance, heard: Stances) -> Bool {
  (@promised == 0 or @promised == before.promised or any stance in heard {
    @promised == stance.promised or @promised == stance.voted_in()
  }) and (@vote is none or @vote == before.vote or any stance in heard { @vote == stance.vote })
}
