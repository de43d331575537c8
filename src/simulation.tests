import ./helpers { first_players, group_of }
import ./plan { Plan, worst_delay }
import ./runs/harness { Run, play, play_script, uneven_links }
import ./wiring { Players, Span, Wiring, names, random_links }

test "eight rivals at once ratify one session" {
  outcome = play("at 1s cut G - H\nat 3900ms propose *\nrun 8s", each(1..4))
  expect outcome.events().count(event => event is :opened(_, _)) >= 8
  expect outcome.rosters() == [first_players(7)]
}

test "the same seed gives the same run" {
  lines = "loss * - * 50%\njitter * - * 300ms\ncut A - B\nrun 8s"
  expect play(lines, 5, 4).timeline == play(lines, 5, 4).timeline
  expect play(lines, 5, 4).timeline != play(lines, 6, 4).timeline
}

// The host is the best, or just within the margin, and the early ballot lets a plan out at once.
test "a spike of 2s never moves hosting, on links of up to 300ms" (seed: u32, players: Players) {
  var rng = random.new(seed), lines = ""
  delays = List.filled_by(
    players,
    _ => List.filled_by(players, _ => [0, 300, rng.below(300)][rng.below(3)]),
  )
  start = rng.below([200, 6000][rng.below(2)])
  everyone = first_players(players).players()
  for from in everyone {
    for to in everyone.filter(peer => peer != from) {
      (link, usual) = ("delay {names[from]} > {names[to]}", delays[from][to])
      lines += "{link} {usual}ms\n"
      if not rng.chance(if from == 0 or to == 0 { 0.5 } else { 0.05 }) { continue }
      spike = usual + rng.between(1, [60, 900, 4000][rng.below(3)])
      lines += "at {start}ms {link} {spike}ms\nat {start + 2000}ms {link} {usual}ms\n"
    }
  }

  worst = everyone.map(
    a => everyone.map(b => if a == b { 0 } else { delays[a][b] + delays[b][a] }).max() else 0
  )
  margin = worst[0] - (worst.min() else 0) + 1
  lines += "rehost {margin}ms\npropose {names[rng.below(players)]}\nrun {start + 7000}ms"
  expect play(lines, seed, players).plans() == []
}

// Loss, a cut or slow links can each hide the end of the spike.
test "a spike of 2s only moves hosting after an earlier ballot if it would have anyway" (
  seed: u32,
) {
  var rng = random.new(seed)
  players = rng.between(3, 5)
  usual = [300, rng.below(300), rng.below(1000)][rng.below(3)]
  var lines = "rehost 50ms\ndelay * - * {usual}ms\nloss * - * {[0, 20, 40][rng.below(3)]}%\n"
  lines += "at 5s delay A - B {usual + 50}ms\nat 7s delay A - B {usual}ms\nrun 14s\n"
  if rng.chance(0.3) { lines += "at 7s cut A - B\nat 7800ms heal A - B\n" }
  earlier = "at {rng.below(5000)}ms propose {names[rng.below(players)]}"
  expect play("{lines}{earlier}", seed, players).plans() == []
    or play(lines, seed, players).plans() != []
}

test "a slow host is replaced, though two others lose touch for 1.5s in every 3s" {
  var lines = "rehost 100ms\ndelay A - B 200ms\nrun 8s\n"
  for at in 0..6000 by 3000 {
    lines += "at {at}ms cut D - E\nat {at + 1500}ms heal D - E\n"
  }

  expect play(lines, each(1..4), 5).plans().map(ratified => (ratified.members, ratified.host))
    == [(first_players(5), 2)]
}

// D is ready as hosting moves, and E and F aren't yet. Taking D in would keep them both out.
test "a change of host lets nobody in early" {
  lines = "guests D E F\nrehost 100ms\ncut D - E,F\njoin D\nat 1500ms join E,F\n"
  outcome = play("{lines}at 500ms delay A - B 200ms\nrun 7s", each(1..4), 3)
  expect outcome.rosters() == [first_players(3), group_of([0, 1, 2, 4, 5])]
}

test "a link that breaks as hosting moves still removes its newer end" {
  lines = "rehost 100ms\ndelay A - B 200ms\nat {each(20..36) * 100}ms cut C - D\nrun 10s"
  outcome = play(lines, players: 4)
  expect outcome.rosters().last() == first_players(3) and outcome.nodes[0].host() == 2
}

test "through any storm, a plan that keeps the roster gains the margin and keeps the standing" (
  seed: u32,
  players: Players,
) {
  var rng = random.new(seed)
  margin = rng.between(1, 200) * 1ms
  var lines =
    "rehost {margin}\njoin *\nloss * - * {rng.below(50)}%\njitter * - * {rng.below(40)}ms\n"
  for _ in 0..rng.between(1, 8) {
    (links, start) = (random_links(edit rng, players), rng.below(25_000))
    lines += "at {start}ms cut {links}\nat {start + rng.below(5000)}ms heal {links}\n"
    lines += "at {rng.below(30_000)}ms delay {random_links(edit rng, players)} {rng.below(300)}ms\n"
    lines += "at {rng.below(30_000)}ms propose {names[rng.below(players)]}\n"
  }

  outcome = play("{lines}at 30s loss * - * 0%\nrun 55s", seed, players)
  var host = 0
  for ratified in outcome.plans() {
    if ratified.members == ratified.previous {
      expect worst_delay(host, ratified.members, ratified.reports)
        >= worst_delay(ratified.host, ratified.members, ratified.reports) + margin
      expect ratified.next_standing() == ratified.standing
    }

    host = ratified.host
  }

  expect outcome.nodes.all(console => console.membership.members() == first_players(players))
}

// Returns each plan that was put to the vote or taken over, and when.
fn Run.proposals(self) -> List<(Duration, Plan)> {
  @timeline.filter_map(entry => {
    :event(_, :proposed(_, vote, _)) = entry.what else return none
    (entry.time, vote.plan)
  })
}

// Returns the plans that were proposed in session 1, and that no majority has voted for.
fn Run.dropped_plans(self) -> List<Plan> {
  if @plans() != [] { return [] }
  votes = @nodes.map(console => console.membership.election).map(own => own.stances[own.me].vote)
  @proposals()
    .map(((_, proposed)) => proposed)
    .filter(proposed => 2 * votes.count(vote => vote?.plan == proposed) <= proposed.previous.size())
}

// A trial run finds when the plan is proposed. Rivals then outbid it just as its cause goes away.
test "a plan without a majority is never carried out after 5s of good links" (seed: u32) {
  var rng = random.new(seed)
  players = rng.between(3, 7)
  (cause, cure, warning) = each(
    ("cut B - C", "heal B - C", 100ms),
    ("delay A - B 300ms", "delay A - B 20ms", 200ms),
    ("join H", "cut H - *", 1s),
  )
  var lines = "guests H\nrehost 300ms\n{uneven_links(edit rng, players, 100, has_jitter: true)}"
  lines += "at 2s {cause}\n"
  (when, first) = play("{lines}run 9s", seed, players).proposals()[0]
  others = names[..players].filter(name => name != names[first.proposer])
  rivals = rng.sample(others, rng.between(players / 2, others.size))
  lines += "at {when} propose {rivals.join(",")}\nat {when - warning} {cure}\n"
  dropped = play("{lines}run {when + 5s}", seed, players).dropped_plans()

  later = when + [5s, 20s][rng.below(2)]
  fault = if rng.chance(0.3) { "delay A - C 300ms" } else { "cut {names[rng.below(players)]} - *" }
  ratified = play("{lines}at {later} {fault}\nrun {later + 8s}", seed, players).plans()
  expect ratified.size > 0 and not dropped.has(ratified[0])
}
