// Why one election can't ratify two plans. This module is only a proof, and none of it is built.
//
// A Trail is what an observer of every console would know. `is_sound` is the usual Paxos invariant,
// and the lemmas show that each method of Election preserves it.
import ./election { Ballot, Election, Ratification, Stance, Stances, Vote, may_follow, proposer_of }
import ./group { Group, Player, majorities_overlap, max_players }
import ./plan { Plan }

pub spec data Trail {
  electorate: Group,
  latest: Stances,                   // Each console's own stance.
  plans: SpecMap<Ballot, Plan>,      // What was proposed in each ballot.
  votes: SpecSet<(Player, Ballot)>,  // Every vote that was ever cast.
}

pub spec fn empty_trail(electorate: Group) -> Trail {
  Trail {
    electorate,
    latest: [Stance {}; max_players],
    plans: SpecMap<Ballot, Plan>(),
    votes: SpecSet<(Player, Ballot)>(),
  }
}

// `stance` may be out of date, but it hides no vote from below its promise, and none can be added.
pub spec fn Trail.bears_out(self, player: Player, stance: Stance) -> Bool {
  stance.promised <= @latest[player].promised
    and (if stance.vote is some(vote) {
      0 < vote.ballot <= stance.promised
        and @votes.has((player, vote.ballot))
        and @plans.get(vote.ballot) == vote.plan
    })
    and every ballot: Ballot {
      if @votes.has((player, ballot)) and ballot < stance.promised { ballot <= stance.voted_in() }
    }
}

pub spec fn Trail.bears_out_all(self, stances: Stances) -> Bool {
  every player in 0..max_players { @bears_out(player, stances[player]) }
}

// The player moved past `ballot` without voting in it.
spec fn Trail.skipped(self, player: Player, ballot: Ballot) -> Bool {
  @latest[player].promised > ballot and not @votes.has((player, ballot))
}

// Every majority has somebody who skipped it.
spec fn Trail.is_lost(self, ballot: Ballot) -> Bool {
  opaque
  every group: Group {
    if group.is_majority_of(@electorate) {
      any player in 0..max_players { group.has(player) and @skipped(player, ballot) }
    }
  }
}

// No lower ballot can ever be won by a different plan.
spec fn Trail.is_safe(self, ballot: Ballot, plan: Plan) -> Bool {
  opaque
  every lower: Ballot {
    if lower < ballot { @is_lost(lower) or @plans.get(lower) == plan }
  }
}

pub spec fn Trail.is_sound(self) -> Bool {
  @bears_out_all(@latest)
    and every player: Player, ballot: Ballot {
      if @votes.has((player, ballot)) { 0 < ballot <= @latest[player].voted_in() }
    }
    and every ballot: Ballot {
      if @plans.get(ballot) is some(plan) {
        ballot <= @latest[proposer_of(ballot)].voted_in()
          and plan.previous == @electorate
          and @is_safe(ballot, plan)
      }
    }
}

// The election is that of a console in this trail.
pub spec fn Trail.describes(self, election: Election) -> Bool {
  election.electorate == @electorate
    and election.own() == @latest[election.me]
    and @bears_out_all(election.stances)
}

// A majority really cast this vote.
pub spec fn Trail.confirms(self, won: Ratification) -> Bool {
  won.voters.is_majority_of(@electorate)
    and won.vote.ballot > 0
    and @plans.get(won.vote.ballot) == won.vote.plan
    and every player in 0..max_players {
      if won.voters.has(player) { @votes.has((player, won.vote.ballot)) }
    }
}

// The rules of Paxos let `player` take this stance next.
pub spec fn Trail.allows(self, player: Player, next: Stance) -> Bool {
  before = @latest[player]
  next.promised >= before.promised
    and (next.vote == before.vote
      or (next.vote is some(vote)
        and vote.ballot > 0
        and before.promised <= vote.ballot <= next.promised
        and match @plans.get(vote.ballot) {
          some(plan) => plan == vote.plan
          none => proposer_of(vote.ballot) == player
            and vote.plan.previous == @electorate
            and @is_safe(vote.ballot, vote.plan)
        }))
}

pub spec fn Trail.after(self, player: Player, next: Stance) -> Trail {
  var trail = self
  trail.latest[player] = next
  if next.vote is some(vote) {
    trail.plans = @plans.with_entry(vote.ballot, vote.plan)
    trail.votes = @votes.with_key((player, vote.ballot))
  }

  trail
}

// Nothing has been taken back since `earlier`, and no promise has been broken.
pub spec fn Trail.follows(self, earlier: Trail) -> Bool {
  @electorate == earlier.electorate
    and every player in 0..max_players {
      @latest[player].promised >= earlier.latest[player].promised
    }
    and every ballot: Ballot {
      if earlier.plans.get(ballot) is some(plan) { @plans.get(ballot) == plan }
    }
    and every player: Player, ballot: Ballot {
      if earlier.votes.has((player, ballot)) {
        @votes.has((player, ballot))
      } else if @votes.has((player, ballot)) {
        ballot >= earlier.latest[player].promised
      }
    }
}

pub proof fn one_plan_wins(trail: Trail, a: Ratification, b: Ratification) {
  require trail.is_sound(), trail.confirms(a), trail.confirms(b)

  claim a.vote.plan == b.vote.plan

  won_is_not_lost(trail, a)
  won_is_not_lost(trail, b)
}

proof fn won_is_not_lost(trail: Trail, won: Ratification) {
  require trail.confirms(won)

  claim not trail.is_lost(won.vote.ballot)
}

proof fn lost_without_majority(trail: Trail, ballot: Ballot, rest: Group) {
  require not rest.is_majority_of(trail.electorate)

  claim if every player: Player { rest.has(player) or trail.skipped(player, ballot) } {
    trail.is_lost(ballot)
  }
}

proof fn lost_to_majority(trail: Trail, ballot: Ballot, skippers: Group) {
  require skippers.is_majority_of(trail.electorate)

  claim if every player: Player { not skippers.has(player) or trail.skipped(player, ballot) } {
    trail.is_lost(ballot)
  }

  prove every group: Group {
    if group.is_majority_of(trail.electorate) {
      any player in 0..max_players { group.has(player) and skippers.has(player) }
    }
  } by {
    majorities_overlap(group, skippers, trail.electorate)
  }
}

pub proof fn move_keeps_sound(trail: Trail, player: Player, next: Stance) {
  require trail.is_sound(), trail.allows(player, next)

  claim trail.after(player, next).follows(trail)
  claim trail.after(player, next).is_sound()

  spec later = trail.after(player, next)
  prove every ballot: Ballot {
    if later.plans.get(ballot) is some(plan) { later.is_safe(ballot, plan) }
  } by {
    if later.plans.get(ballot) is some(plan) { stays_safe(trail, later, ballot, plan) }
  }
}

proof fn stays_safe(trail: Trail, later: Trail, ballot: Ballot, plan: Plan) {
  require later.follows(trail), trail.is_safe(ballot, plan)

  claim later.is_safe(ballot, plan)

  prove every lower: Ballot {
    if trail.is_lost(lower) { later.is_lost(lower) }
  }
}

pub proof fn stays_borne_out(trail: Trail, later: Trail, stances: Stances) {
  require later.follows(trail), trail.bears_out_all(stances)

  claim later.bears_out_all(stances)
}

pub proof fn following_is_allowed(trail: Trail, player: Player, next: Stance, heard: Stances) {
  require trail.bears_out_all(heard), may_follow(next, trail.latest[player], heard)

  claim trail.allows(player, next)
}

pub proof fn proposing_is_allowed(trail: Trail, election: Election, vote: Vote) {
  require trail.is_sound(), trail.describes(election), election.can_propose()
  require vote.ballot == election.ballot(), election.may_propose(vote.plan)

  claim trail.allows(election.me, Stance { promised: vote.ballot, vote })

  // The backers skipped every ballot above their latest vote.
  spec since = election.latest_vote()?.ballot else 0
  prove every lower: Ballot {
    if lower < vote.ballot and (lower > since or lower == 0) { trail.is_lost(lower) }
  } by {
    lost_to_majority(trail, lower, election.backers())
  }

  // That vote was itself safe, which covers the ballots below it if its plan is taken over.
  if election.latest_vote() is some(earlier) {
    prove trail.plans.get(since) == earlier.plan and trail.is_safe(since, earlier.plan)
    if election.has_failed(earlier) {
      prove every lower: Ballot {
        if lower <= since { trail.is_lost(lower) }
      } by {
        failure_is_final(trail, election, earlier, lower)
      }
    }
  }
}

// Once a vote has failed, no plan can win in its ballot or a lower one.
proof fn failure_is_final(trail: Trail, election: Election, failed: Vote, lower: Ballot) {
  require trail.is_sound(), trail.describes(election), election.has_failed(failed)
  require trail.plans.get(failed.ballot) == failed.plan, lower <= failed.ballot

  claim trail.is_lost(lower)

  // Otherwise every vote since `lower` would be for the same plan, so whoever's last vote is for
  // another has skipped it.
  if not trail.is_lost(lower) {
    prove every ballot: Ballot {
      if ballot >= lower and trail.plans.get(ballot) is some(plan) {
        trail.is_safe(ballot, plan) and trail.plans.get(lower) == plan
      }
    }

    prove every player: Player {
      election.possible_voters(failed).has(player) or trail.skipped(player, lower)
    }

    lost_without_majority(trail, lower, election.possible_voters(failed))
  }
}

pub proof fn outcome_is_confirmed(trail: Trail, election: Election) {
  require trail.describes(election)

  claim if election.outcome() is some(won) { trail.confirms(won) }
}
