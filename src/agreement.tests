import random
import ./helpers { first_players, reports_without }

// A console usually hears a recent state, so that elections get somewhere.
fn random_schedule(seed: Int, players: Int, steps: Int, askers: Group) -> List<(Player, Action)> {
  var rng = random.new(seed), schedule = List<(Player, Action)>()
  for step in 0..steps {
    action: Action = match rng.below(40) {
      0 => :open_ballot
      1..=6 =>
        :propose(reports_without([(rng.below(players), rng.below(players))]), askers, step % 2 == 0)
      7..=12 => :count_votes
      13..=16 => :hear(rng.below(max_players + step))
      else => :hear(max_players + step - 1 - rng.below(max_players))
    }

    schedule.push((rng.below(players), action))
  }

  schedule
}

// The claims would also hold of consoles that never ratified anything.
test "random schedules ratify several sessions, and the consoles agree on them" {
  (founders, askers) = each((5, 0), (3, 5))
  states = run(first_players(founders), random_schedule(each(0..5), 5, 1000, first_players(askers)))
  longest = states.max_by(state => state.history.size) else panic("there are always states")
  expect longest.history.size >= 2
  expect longest.history.any(won => won.vote.plan.joining.size() > 0) == (askers > 0)
  for state in states {
    for n, won in state.history { expect won.vote.plan == longest.history[n].vote.plan }
  }
}
