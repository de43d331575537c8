// The induction behind `run`: one Trail for each session, which every console's state agrees with.
part of agreement

// `trails[n]` is the election that follows the first `n` ratifications.
spec data Past { founders: Group, ratified: List<Ratification>, trails: List<Trail> }

spec fn Past.is_sound(self) -> Bool {
  @trails.size == @ratified.size + 1
    and every n, each_trail in @trails {
      each_trail.is_sound() and each_trail.electorate == roster(@founders, @ratified, n)
    }
    and every n, won in @ratified { @trails[n].confirms(won) }
}

// All that a state knows is true, though it may be out of date.
spec fn Past.bears_out(self, state: Membership) -> Bool {
  opaque
  state.history.size < @trails.size
    and state.members() == @trails[state.history.size].electorate
    and @trails[state.history.size].bears_out_all(state.election.stances)
    and every n, won in state.history { @trails[n].confirms(won) }
}

// This is the console's present state, and it has done nothing in any later session.
spec fn Past.is_current(self, player: Player, state: Membership) -> Bool {
  opaque
  state.election.me == player
    and state.history.size < @trails.size
    and @trails[state.history.size].latest[player] == state.election.own()
    and every n in state.history.size + 1..@trails.size { @trails[n].latest[player] == Stance {} }
}

// The trails hold no vote that wasn't cast.
spec fn Past.invents_nothing(self, states: [Membership]) -> Bool {
  opaque
  every n, each_trail in @trails {
    every voter: Player, ballot: Ballot {
      if each_trail.votes.has((voter, ballot)) {
        any state in states {
          state.election.me == voter
            and state.history.size == n
            and state.election.own().voted_in() == ballot
        }
      }
    }
  }
}

spec fn Past.explains(self, consoles: [Membership], states: [Membership]) -> Bool {
  @is_sound()
    and consoles.size <= max_players
    and every player, console in consoles { @is_current(player, console) and @bears_out(console) }
    and every state in states { @bears_out(state) }
    and @invents_nothing(states)
}

spec fn Past.after(self, console: Membership, next: Membership) -> Past {
  n = console.history.size
  if next.history.size == n and n < @trails.size {
    Past {
      ..self,
      trails: @trails.with_item_at(n, @trails[n].after(next.election.me, next.election.own())),
    }
  } else if next.history.size == @trails.size and next.history.last() is some(won) {
    Past {
      ..self,
      ratified: @ratified + [won],
      trails: @trails + [empty_trail(won.vote.plan.members)],
    }
  } else {
    self
  }
}

// The console went on to a later session, by the votes that it counted or by another's history.
spec fn is_advance(console: Membership, next: Membership, states: [Membership]) -> Bool {
  is_count(console, next) or any state in states { is_catch_up(console, next, state.history) }
}

spec fn is_step(console: Membership, next: Membership, states: [Membership]) -> Bool {
  is_advance(console, next, states)
    or (next.history == console.history
      and (is_move(console.election, next.election, console.election.stances)
        or any state in states {
          state.history.size == console.history.size
            and is_move(console.election, next.election, state.election.stances)
        }))
}

proof fn step_is_explained(
  past: Past,
  consoles: [Membership],
  states: [Membership],
  player: Player,
  next: Membership,
) {
  require player < consoles.size,
    past.explains(consoles, states),
    is_step(consoles[player], next, states)

  claim past.after(consoles[player], next)
    .explains(consoles.with_item_at(player, next), states + [next])

  spec console = consoles[player]
  if is_advance(console, next, states) {
    advance_is_explained(past, consoles, states, player, next)
  } else if is_move(console.election, next.election, console.election.stances) {
    move_is_explained(past, consoles, states, player, next, console)
  } else if states.first_where(
    state => state.history.size == console.history.size
      and is_move(console.election, next.election, state.election.stances)
  ) is some(sender) {
    move_is_explained(past, consoles, states, player, next, sender)
  }
}

proof fn move_is_explained(
  past: Past,
  consoles: [Membership],
  states: [Membership],
  player: Player,
  next: Membership,
  sender: Membership,
) {
  require player < consoles.size, past.explains(consoles, states), past.bears_out(sender)
  require next.history == consoles[player].history, sender.history.size == next.history.size
  require is_move(consoles[player].election, next.election, sender.election.stances)

  claim past.after(consoles[player], next)
    .explains(consoles.with_item_at(player, next), states + [next])

  spec console = consoles[player]
  spec n = console.history.size
  spec own = next.election.own()
  prove past.is_current(player, console) and past.bears_out(console)
  spec before = past.trails[n]
  prove before.describes(console.election) and before.is_sound()
  if may_follow(own, console.election.own(), sender.election.stances) {
    // A vote that's copied from a table is already in the trail.
    trail.following_is_allowed(before, player, own, sender.election.stances)
  } else if own.vote is some(vote) {
    trail.proposing_is_allowed(before, console.election, vote)
  }

  trail.move_keeps_sound(before, player, own)
  spec later = past.after(console, next)
  prove every state: Membership {
    if past.bears_out(state) { later.bears_out(state) }
  } by {
    // A move takes nothing back, so old states and the packets that carry them stay true.
    stays_borne_out(past, later, state)
  }

  prove later.trails[n].bears_out_all(next.election.stances)

  prove later.invents_nothing(states + [next])
}

spec fn Past.extends(self, earlier: Past) -> Bool {
  @trails.size >= earlier.trails.size
    and every n, each_trail in earlier.trails { @trails[n].follows(each_trail) }
}

proof fn stays_borne_out(past: Past, later: Past, state: Membership) {
  require later.extends(past), past.bears_out(state)

  claim later.bears_out(state)

  spec n = state.history.size
  trail.stays_borne_out(past.trails[n], later.trails[n], state.election.stances)
}

proof fn advance_is_explained(
  past: Past,
  consoles: [Membership],
  states: [Membership],
  player: Player,
  next: Membership,
) {
  require player < consoles.size,
    past.explains(consoles, states),
    is_advance(consoles[player], next, states)

  claim past.after(consoles[player], next)
    .explains(consoles.with_item_at(player, next), states + [next])

  spec console = consoles[player]
  spec last = next.history.size - 1
  trail.outcome_is_confirmed(past.trails[console.history.size], console.election)
  prove last < past.trails.size
  prove every n, won in next.history { past.trails[n].confirms(won) }
  if last < past.ratified.size {
    trail.one_plan_wins(past.trails[last], past.ratified[last], next.history[last])
  }

  spec later = past.after(console, next)
  prove later.extends(past)
  prove empty_trail(next.members()).is_sound()
  prove later.is_sound()

  prove later.bears_out(next)

  prove later.invents_nothing(states + [next])
}

proof fn explained_states_agree(past: Past, consoles: [Membership], states: [Membership]) {
  require past.explains(consoles, states)

  claim every state in states {
    state.history.size <= past.ratified.size
      and every n, won in state.history { won.vote.plan == past.ratified[n].vote.plan }
  } by {
    history_is_ratified(past, state)
  }

  claim every state in states { is_ratified(state, past.founders, states) } by {
    votes_were_cast(past, states, state)
  }
}

proof fn history_is_ratified(past: Past, state: Membership) {
  require past.is_sound(), past.bears_out(state)

  claim state.history.size <= past.ratified.size
  claim every n, won in state.history { won.vote.plan == past.ratified[n].vote.plan } by {
    trail.one_plan_wins(past.trails[n], won, past.ratified[n])
  }
}

proof fn votes_were_cast(past: Past, states: [Membership], state: Membership) {
  require past.bears_out(state),
    past.invents_nothing(states),
    every other in states { past.bears_out(other) }

  claim every n, won in state.history {
    every voter in 0..max_players {
      if won.voters.has(voter) { has_cast(states, voter, n, won.vote) }
    }
  } by {
    vote_was_cast(past, states, n, won)
  }
}

proof fn vote_was_cast(past: Past, states: [Membership], n: Int, won: Ratification) {
  require 0 <= n < past.trails.size, past.trails[n].confirms(won)
  require past.invents_nothing(states), every other in states { past.bears_out(other) }

  claim every voter in 0..max_players {
    if won.voters.has(voter) { has_cast(states, voter, n, won.vote) }
  }

  prove every state in states {
    if state.history.size == n and state.election.own().voted_in() == won.vote.ballot {
      state.election.own().vote == won.vote
    }
  } by {
    prove past.trails[state.history.size].bears_out(state.election.me, state.election.own())
  }
}
