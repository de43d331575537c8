import ./helpers { first_players, group_of }
import ./plan { Plan, worst_delay }
import ./runs/harness { Run, play, play_script, uneven_links }
import ./wiring { Players, Span, Wiring, names, random_links }

test "eight rivals at once ratify one session" {
  outcome = play("at 1s cut G - H\nat 3900ms propose *\nrun 8s", each(1..4))
  expect outcome.events().count(event => event is :opened(_, _)) >= 8
  expect outcome.rosters() == [first_players(7)]
}

test "the same seed gives the same run" {
  lines = "loss * - * 50%\njitter * - * 300ms\ncut A - B\nrun 8s"
  expect play(lines, 5, 4).timeline == play(lines, 5, 4).timeline
  expect play(lines, 5, 4).timeline != play(lines, 6, 4).timeline
}

// Returns each plan that was put to the vote or taken over, and when.
fn Run.proposals(self) -> List<(Duration, Plan)> {
  @timeline.filter_map(entry => {
    :event(_, :proposed(_, vote, _)) = entry.what else return none
    (entry.time, vote.plan)
  })
}

// Returns the plans that were proposed in session 1, and that no majority has voted for.
fn Run.dropped_plans(self) -> List<Plan> {
  if @plans() != [] { return [] }
  votes = @nodes.map(console => console.membership.election).map(own => own.stances[own.me].vote)
  @proposals()
    .map(((_, proposed)) => proposed)
    .filter(proposed => 2 * votes.count(vote => vote?.plan == proposed) <= proposed.previous.size())
}

// A trial run finds when the plan is proposed. Rivals then outbid it just as its cause goes away.
test "a plan without a majority is never carried out after 5s of good links" (seed: u32) {
  var rng = random.new(seed)
  players = rng.between(3, 7)
  (cause, cure, warning) = each(
    ("cut B - C", "heal B - C", 100ms),
    ("delay A - B 300ms", "delay A - B 20ms", 200ms),
    ("join H", "cut H - *", 1s),
  )
  var lines = "guests H\nrehost 300ms\n{uneven_links(edit rng, players, 100, has_jitter: true)}"
  lines += "at 2s {cause}\n"
  (when, first) = play("{lines}run 9s", seed, players).proposals()[0]
  others = names[..players].filter(name => name != names[first.proposer])
  rivals = rng.sample(others, rng.between(players / 2, others.size))
  lines += "at {when} propose {rivals.join(",")}\nat {when - warning} {cure}\n"
  dropped = play("{lines}run {when + 5s}", seed, players).dropped_plans()

  later = when + [5s, 20s][rng.below(2)]
  fault = if rng.chance(0.3) { "delay A - C 300ms" } else { "cut {names[rng.below(players)]} - *" }
  ratified = play("{lines}at {later} {fault}\nrun {later + 8s}", seed, players).plans()
  expect ratified.size > 0 and not dropped.has(ratified[0])
}
