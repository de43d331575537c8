// How one of Membership's four actions can change a console. Node claims to take only these steps,
// and agreement.stet proves that they're safe. None of this module is built.
import ./election { Election, Ratification, Stance, Stances, may_follow }
import ./group { Group, Player, max_players }
import ./membership { Gossip, Membership }

// The console opened a ballot, proposed, counted the votes, or did nothing.
pub spec fn is_own_step(console: Membership, next: Membership) -> Bool {
  is_count(console, next)
    or (next.history == console.history
      and is_move(console.election, next.election, console.election.stances))
}

// The console took in `gossip`, or ignored it.
pub spec fn is_hearing(console: Membership, next: Membership, gossip: Gossip) -> Bool {
  next == console
    or is_catch_up(console, next, gossip.history)
    or (next.history == console.history
      and gossip.history.size == console.history.size
      and is_move(console.election, next.election, gossip.stances))
}

// The console stayed in its session, and heard a table or made a move of its own.
pub spec fn is_move(before: Election, next: Election, heard: Stances) -> Bool {
  next.me == before.me
    and next.electorate == before.electorate
    and every player in 0..max_players {
      player == next.me
        or next.stances[player] == before.stances[player]
        or next.stances[player] == heard[player]
    }
    and (may_follow(next.own(), before.own(), heard) or is_proposal(before, next.own()))
}

spec fn is_proposal(before: Election, next: Stance) -> Bool {
  before.can_propose()
    and next.promised == before.ballot()
    and next.vote is some(vote)
    and vote.ballot == before.ballot()
    and before.may_propose(vote.plan)
}

// The console went on to the next session, by the votes that it counted.
pub spec fn is_count(console: Membership, next: Membership) -> Bool {
  n = console.history.size
  is_later(console, next)
    and next.history.size == n + 1
    and console.election.outcome() == next.history[n]
}

// The console went on to a later session, by copying the rest of `history`.
pub spec fn is_catch_up(console: Membership, next: Membership, history: [Ratification]) -> Bool {
  is_later(console, next)
    and history.size == next.history.size
    and every at in console.history.size..history.size { next.history[at] == history[at] }
}

spec fn is_later(console: Membership, next: Membership) -> Bool {
  next.history.size > console.history.size
    and is_fresh(next, console.election.me, next.history[next.history.size - 1].vote.plan.members)
    and every at in 0..console.history.size { next.history[at] == console.history[at] }
}

pub spec fn is_fresh(state: Membership, me: Player, members: Group) -> Bool {
  state.election.me == me
    and state.members() == members
    and every stance in state.election.stances { stance == Stance {} }
}
