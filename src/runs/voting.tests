// Whole runs with rival ballots, in which an earlier plan is finished or dropped.
import random
import ../helpers { first_players }
import ../plan { Plan }
import ../wiring { names }
import ./harness { Run, explanations, handovers, play, told, uneven_links }

test "eight rivals at once ratify one session" {
  outcome = play("at 1s cut G - H\nat 3900ms propose *\nrun 8s", each(1..4))
  expect outcome.events().count(event => event is :opened(_, _)) >= 8
  expect outcome.rosters() == [first_players(7)]
}

test "a plan that was ratified out of earshot is finished, though its link has healed" {
  story = told(
    "players A B C\nat 2s cut B - C\nat 5.19s cut A - *\nat 6s propose B\nat 7s heal B - C\nrun 20s"
  )
  expect story == """
      0.000s  Session 1: A, B and C. Host: A.
      2.000s  * cut B - C
      5.081s  B opens ballot B-1 for session 2.
      5.089s  C opens ballot C-1 for session 2.
      5.189s  C proposes session 2, without C.
      5.190s  * cut A - *
      5.209s  Session 2 is ratified: A counts 2 of 3 votes in ballot C-1.
                Voted: A and C.
                Staying: A and B.
                Host: A, whose worst round trip is 40ms. B's is the same, but A joined first.
                C leaves: C has no link with B.
                  A group with C is just as large, but the tie goes to B, who joined earlier.
      6.000s  * propose B
      6.000s  B opens ballot B-2 for session 2.
      7.000s  * heal B - C
      9.381s  B takes over C-1's plan for session 2, without C.
      9.401s  C finds out by counting the votes, and leaves.
     20.000s  The run ends.
                A and B: stuck in session 2, hearing from no majority.
                C: left.

    """
}

// B proposes to remove C, but has been outbid, and the link heals before anybody else votes.
const dropped_removal = "players A B C\ndelay C - A 60ms\nat 2s cut B - C\nat 5100ms heal B - C\n"

test "dropping a plan adds nothing to the story" {
  expect told("{dropped_removal}run 90s") == """
      0.000s  Session 1: A, B and C. Host: A.
      0.000s  * delay C - A 60ms
      2.000s  * cut B - C
      5.081s  B opens ballot B-1 for session 2.
      5.089s  C opens ballot C-1 for session 2.
      5.100s  * heal B - C
      5.181s  B proposes session 2, without C.
     90.000s  The run ends.
                A, B and C: playing in session 1, hosted by A.

    """
}

test "a removal that was dropped isn't carried out when another link breaks" {
  story = told("{dropped_removal}at 60s cut A - B\nrun 90s")
  expect explanations(story).map(lines => lines[0]) == ["Staying: A and C."]
  expect story.contains("  A and C: playing in session 2, hosted by A.\n")
}

test "the vote after a dropped plan is told in full, and takes nothing over" {
  story = told("{dropped_removal}at 60s cut A - B\nrun 90s\n")
  expect story == """
      0.000s  Session 1: A, B and C. Host: A.
      0.000s  * delay C - A 60ms
      2.000s  * cut B - C
      5.081s  B opens ballot B-1 for session 2.
      5.089s  C opens ballot C-1 for session 2.
      5.100s  * heal B - C
      5.181s  B proposes session 2, without C.
     60.000s  * cut A - B
     62.981s  B opens ballot B-2 for session 2.
     63.027s  A opens ballot A-2 for session 2.
     63.181s  B proposes session 2, without B.
     63.201s  Session 2 is ratified: C counts 2 of 3 votes in ballot B-2.
                Voted: B and C.
                Staying: A and C.
                Host: A, whose worst round trip is 120ms. C's is the same, but A joined first.
                B leaves: B has no link with A.
                  A group with B is just as large, but the tie goes to A, who joined earlier.
     63.309s  B finds out from C, and leaves.
     90.000s  The run ends.
                A and C: playing in session 2, hosted by A.
                B: left.

    """
}

test "a removal that was dropped isn't carried out when the host turns slow" {
  story = told("{dropped_removal}rehost 100ms\nat 60s delay A - C 200ms\nrun 90s")
  expect story.ends_with("  A, B and C: playing in session 2, hosted by B.\n")
  [move] = handovers(story) else panic("there's one move")
  expect 63s <= move.time <= 65s and move.news == "B takes over as host from A."
  expect move.reason == "Host: B, whose worst round trip is 40ms. A's is 400ms."
}

test "a change of host that was dropped isn't carried out" {
  lines = "players A B C\nhost B\nrehost 100ms\nat 2s delay A - B 80ms\nat 5.4s delay A - B 20ms\n"
  slowed = told("{lines}at 60s delay B - C 200ms\nrun 70s")
  expect handovers(slowed).map(move => move.news) == ["A takes over as host from B."]
  cut_off = told("{lines}at 60s cut C - *\nrun 70s")
  expect handovers(cut_off) == []
  expect cut_off.contains("  A and B: playing in session 2, hosted by A.\n")
}

test "an admission that was dropped isn't carried out" {
  lines = "players A B C\nguests D E F\nrehost 100ms\ndelay B - C 60ms\nat 1s join *\n"
  story = told("{lines}at 5.5s cut D,E,F - *\nat 60s delay A - B 200ms\nrun 90s", 67)
  expect not story.contains("Joining")
  expect story.contains("  A, B and C: playing in session 2, hosted by C.\n")
}

// Returns each plan that was put to the vote or taken over, and when.
fn Run.proposals(self) -> List<(Duration, Plan)> {
  @timeline.filter_map(entry => {
    :event(_, :proposed(_, vote, _)) = entry.what else return none
    (entry.time, vote.plan)
  })
}

// Returns the plans that were proposed in session 1, and that no majority has voted for.
fn Run.dropped_plans(self) -> List<Plan> {
  if @plans() != [] { return [] }
  votes = @nodes.map(console => console.membership.election).map(own => own.stances[own.me].vote)
  @proposals()
    .map(((_, proposed)) => proposed)
    .filter(proposed => 2 * votes.count(vote => vote?.plan == proposed) <= proposed.previous.size())
}

// A trial run finds when the plan is proposed. Rivals then outbid it just as its cause goes away.
test "a plan without a majority is never carried out after 5s of good links" (seed: u32) {
  var rng = random.new(seed)
  players = rng.between(3, 7)
  (cause, cure, warning) = each(
    ("cut B - C", "heal B - C", 100ms),
    ("delay A - B 300ms", "delay A - B 20ms", 200ms),
    ("join H", "cut H - *", 1s),
  )
  var lines = "guests H\nrehost 300ms\n{uneven_links(edit rng, players, 100, has_jitter: true)}"
  lines += "at 2s {cause}\n"
  (when, first) = play("{lines}run 9s", seed, players).proposals()[0]
  others = names[..players].filter(name => name != names[first.proposer])
  rivals = rng.sample(others, rng.between(players / 2, others.size))
  lines += "at {when} propose {rivals.join(",")}\nat {when - warning} {cure}\n"
  dropped = play("{lines}run {when + 5s}", seed, players).dropped_plans()

  later = when + [5s, 20s][rng.below(2)]
  fault = if rng.chance(0.3) { "delay A - C 300ms" } else { "cut {names[rng.below(players)]} - *" }
  ratified = play("{lines}at {later} {fault}\nrun {later + 8s}", seed, players).plans()
  expect ratified.size > 0 and not dropped.has(ratified[0])
}
