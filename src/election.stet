// One console's part in the vote on one session's successor. This is single-decree Paxos, except
// that consoles don't send requests and replies. Each keeps a table of everyone's latest stance and
// passes the whole table on, so a lost message needs no retry, and a proposer can count the votes
// of consoles that it only reaches through others.
import ./group { Group, Player, max_players }
import ./plan { Plan }

// A ballot is `round * max_players + proposer`, so no two proposers share one. Rounds start at 1,
// and 0 stands for no ballot.
pub type Ballot = Int where it >= 0

pub fn proposer_of(ballot: Ballot) -> Player { ballot % max_players }
pub fn round_of(ballot: Ballot) -> Int { ballot / max_players }

pub data Vote { ballot: Ballot, plan: Plan }

// A console won't vote in any ballot below `promised`, and `vote` is the last one that it cast.
pub data Stance { promised: Ballot = 0, vote: Vote? = none }

pub fn Stance.voted_in(self) -> Ballot {
  if @vote is some(vote) { vote.ballot } else { 0 }
}

fn Stance.is_newer_than(self, other: Stance) -> Bool {
  @promised > other.promised or (@promised == other.promised and @voted_in() > other.voted_in())
}

pub type Stances = [Stance; max_players]

// A vote that's been won, and the majority that this console saw cast it.
pub data Ratification { vote: Vote, voters: Group }

pub type Election {
  pub readonly me: Player,
  pub readonly electorate: Group,
  pub readonly stances: Stances,
}

pub fn Election.new(me: Player, electorate: Group) -> Election {
  Election { me, electorate, stances: [Stance {}; max_players] }
}

// Returns the highest ballot that this console knows of.
pub fn Election.ballot(self) -> Ballot { @stances[@me].promised }

// Outbids every ballot that this console knows of.
pub fn Election.open_ballot(edit self) {
  @stances[@me].promised = (round_of(@ballot()) + 1) * max_players + @me
}

// Takes in another console's table, which may be old or a repeat. This console joins in every vote
// that it hasn't promised to stay out of, and backs the highest ballot.
pub fn Election.hear(edit self, heard: Stances) {
  var mine = @stances[@me]
  for player in 0..max_players {
    stance = heard[player]
    if player != @me and stance.is_newer_than(@stances[player]) { @stances[player] = stance }
    if stance.vote is some(vote) and vote.ballot >= mine.promised {
      mine = Stance { promised: vote.ballot, vote }
    }

    mine.promised = max(mine.promised, stance.promised)
  }

  @stances[@me] = mine
}

// Whether a majority backs this console's own ballot, and it hasn't put a plan to them yet.
pub fn Election.can_propose(self) -> Bool {
  proposer_of(@ballot()) == @me
    and @stances[@me].voted_in() < @ballot()
    and @backers().is_majority_of(@electorate)
}

// Puts a plan to the vote, if `can_propose` allows it. That's `wanted` only if no backer has voted
// before. Otherwise an earlier plan may already have been ratified somewhere, so the latest one
// takes its place, and the result is the ballot that it came from.
pub fn Election.propose(edit self, wanted: Plan) -> Ballot? {
  if not @can_propose() { return none }
  earlier = @latest_vote_among(@backers())
  plan = if earlier is some(vote) { vote.plan } else { wanted }
  @stances[@me].vote = Vote { ballot: @ballot(), plan }
  earlier?.ballot
}

// Returns a vote that a majority is known to have cast, if there is one.
pub fn Election.outcome(self) -> Ratification? {
  for stance in @stances {
    vote = stance.vote else continue
    voters = Group.matching(
      player => @electorate.has(player) and @stances[player].voted_in() == vote.ballot
    )
    if voters.is_majority_of(@electorate) { return Ratification { vote, voters } }
  }

  none
}

fn Election.backers(self) -> Group {
  Group.matching(player => @stances[player].promised == @ballot())
}

fn Election.latest_vote_among(self, group: Group) -> Vote? {
  var latest = Stance {}
  for player in 0..max_players {
    if group.has(player) and @stances[player].voted_in() > latest.voted_in() {
      latest = @stances[player]
    }
  }

  latest.vote
}
