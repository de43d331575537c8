// The safety theorem. `run` drives the real Membership code by any schedule at all, and its claims
// hold for every one. A console may hear any state that any console was ever in, so that covers
// messages that are lost, late, repeated or reordered. The command doesn't call `run`. Its
// simulator keeps a Chronicle, through which it gets the same theorem.
import ./election { Ballot, Ratification, Election, Stance, Stances, Vote, may_follow }
import ./group { Group, Player, max_players }
import ./links { Reports }
import ./membership { Gossip, Membership }
import ./plan { Plan }
import ./steps { is_catch_up, is_count, is_fresh, is_hearing, is_move, is_own_step }
import ./trail { Trail, empty_trail }

part proofs/agreement

// These are all of the ways in which a Membership can change.
pub type Action =
  | hear(state: Size)  // An index among the states so far, which wraps around.
  | open_ballot
  | propose(Reports, askers: Group, is_stale: Bool)
  | count_votes

// Returns every state that any console was ever in.
pub fn run(founders: Group, schedule: [(Player, Action)]) -> List<Membership> {
  // One session number never has two plans, on any two consoles, at any two times.
  claim every a in result, b in result { have_same_plans(a, b) }

  // Nobody plays in a session that a majority of the one before didn't vote for.
  claim every state in result { is_ratified(state, founders, result) }

  var consoles = List<Membership>()
  for player in 0..max_players {
    invariant consoles.size == player
      and every me, console in consoles { is_founder(console, me, founders) }

    consoles.push(Membership.new(player, founders))
  }

  var states = consoles
  spec var past = Past { founders, ratified: [], trails: [empty_trail(founders)] }
  for (player, action) in schedule {
    invariant past.founders == founders and past.explains(consoles, states)

    next = after(consoles[player], action, states)
    proof step_is_explained(past, consoles, states, player, next)
    spec past = past.after(consoles[player], next)
    consoles[player] = next
    states.push(next)
  }

  proof explained_states_agree(past, consoles, states)
  states
}

fn after(console: Membership, action: Action, states: [Membership]) -> Membership {
  require states.size > 0

  claim is_step(console, result, states)

  var next = console
  match action {
    :hear(state) => next.hear(states[state % states.size].gossip())
    :open_ballot => next.open_ballot()
    :propose(reports, askers, is_stale) => if Plan.of(
      next.members(),
      next.standing(),
      next.election.me,
      reports,
    ) is some(plan) {
      _ = next.propose(plan.admitting(askers), is_stale)
    }
    :count_votes => next.count_votes()
  }

  next
}

// What an observer of every console would know. Only proofs keep one.
pub spec type Chronicle {
  pub readonly founders: Group,
  pub readonly consoles: List<Membership>,  // By player.
  pub readonly states: List<Membership>,    // Every state that any of them has been in.
  past: Past,
}

pub spec fn Chronicle.start(founders: Group, consoles: [Membership]) -> Chronicle {
  claim if consoles.size <= max_players
      and every me, console in consoles { is_founder(console, me, founders) } {
    result.is_sound()
  }

  Chronicle {
    founders,
    consoles,
    states: consoles,
    past: Past { founders, ratified: [], trails: [empty_trail(founders)] },
  }
}

pub spec fn Chronicle.is_sound(self) -> Bool {
  opaque
  @past.founders == @founders
    and @past.explains(@consoles, @states)
    and every console in @consoles {
      any state in @states { state == console }
    }
}

// Some console has been in a state that would send `gossip`.
pub spec fn Chronicle.has_said(self, gossip: Gossip) -> Bool {
  any state in @states { state.says(gossip) }
}

pub spec fn Chronicle.after(self, player: Player, next: Membership) -> Chronicle {
  if player >= @consoles.size { return self }
  Chronicle {
    founders: @founders,
    consoles: @consoles.with_item_at(player, next),
    states: @states + [next],
    past: @past.after(@consoles[player], next),
  }
}

pub proof fn own_step_keeps_sound(chronicle: Chronicle, player: Player, next: Membership) {
  require chronicle.is_sound(), player < chronicle.consoles.size
  require is_own_step(chronicle.consoles[player], next)

  claim chronicle.after(player, next).is_sound()

  step_is_explained(chronicle.past, chronicle.consoles, chronicle.states, player, next)
}

pub proof fn hearing_keeps_sound(
  chronicle: Chronicle,
  player: Player,
  next: Membership,
  gossip: Gossip,
) {
  require chronicle.is_sound(), player < chronicle.consoles.size
  require chronicle.has_said(gossip), is_hearing(chronicle.consoles[player], next, gossip)

  claim chronicle.after(player, next).is_sound()

  step_is_explained(chronicle.past, chronicle.consoles, chronicle.states, player, next)
}

pub proof fn sound_states_agree(chronicle: Chronicle) {
  require chronicle.is_sound()

  claim every console in chronicle.consoles {
    any state in chronicle.states { state == console }
  }

  claim every a in chronicle.states, b in chronicle.states { have_same_plans(a, b) }
  claim every state in chronicle.states { is_ratified(state, chronicle.founders, chronicle.states) }

  explained_states_agree(chronicle.past, chronicle.consoles, chronicle.states)
}

// They agree on the plan of every session that they both know of.
pub spec fn have_same_plans(a: Membership, b: Membership) -> Bool {
  every n in 0..min(a.history.size, b.history.size) {
    a.history[n].vote.plan == b.history[n].vote.plan
  }
}

// The console plays with the group that it last saw ratified. Each session in its history was
// ratified by a majority of the one before, and each of them cast that vote in one of `states`.
pub spec fn is_ratified(state: Membership, founders: Group, states: [Membership]) -> Bool {
  state.members() == roster(founders, state.history, state.history.size)
    and every n, won in state.history {
      won.vote.plan.previous == roster(founders, state.history, n)
        and won.voters.is_majority_of(won.vote.plan.previous)
        and every voter in 0..max_players {
          if won.voters.has(voter) { has_cast(states, voter, n, won.vote) }
        }
    }
}

pub spec fn is_founder(state: Membership, me: Player, founders: Group) -> Bool {
  state.history.size == 0 and is_fresh(state, me, founders)
}

// The members after the first `n` ratifications.
spec fn roster(founders: Group, history: [Ratification], n: Int) -> Group {
  if 0 < n <= history.size { history[n - 1].vote.plan.members } else { founders }
}

spec fn has_cast(states: [Membership], voter: Player, n: Int, vote: Vote) -> Bool {
  any state in states {
    state.election.me == voter and state.history.size == n and state.election.own().vote == vote
  }
}
