// Whole runs that choose a host, or replace a slow one.
import random
import ../helpers { first_players, group_of }
import ../plan { worst_delay }
import ../wiring { Players, Wiring, handover_line, names, random_links }
import ./harness { Handover, explanations, handovers, play, told }

// The host of a new roster.

test "when somebody leaves, the host is chosen and told whatever the margin" {
  story =
    told("players Ann Bo Cy Dee\nrehost 1s\ndelay Ann - Bo 40ms\nat 10s cut Cy - Dee\nrun 30s\n")
  expect story == """
      0.000s  Session 1: Ann, Bo, Cy and Dee. Host: Ann.
      0.000s  * delay Ann - Bo 40ms
     10.000s  * cut Cy - Dee
     12.989s  Cy opens ballot Cy-1 for session 2.
     13.189s  Cy proposes session 2, without Dee.
     13.247s  Session 2 is ratified: Dee counts 3 of 4 votes in ballot Cy-1.
                Voted: Ann, Cy and Dee.
                Staying: Ann, Bo and Cy.
                Host: Cy, whose worst round trip is 40ms. Ann's is 80ms.
                Dee leaves: Dee has no link with Cy.
                  A group with Dee is just as large, but the tie goes to Cy, who joined earlier.
     13.247s  Dee finds out by counting the votes, and leaves.
     30.000s  The run ends.
                Ann, Bo and Cy: playing in session 2, hosted by Cy.
                Dee: left.

    """
}

// Who stays depends on the timing here, but a round trip doesn't.
test "the printed host is the best by the real delays, on slow and lossy links too" (
  seed: u32,
  players: Players,
) {
  var rng = random.new(seed), links = Wiring.new(players)
  links.set_delays(0s, List.filled_by(6, _ => rng.below(1500) * 1ms), edit rng)
  links.break_links(rng.below(6000) * 1ms, edit rng)
  printed = explanations(told("{links.script}loss * - * {rng.below(40)}%\nrun 30s", seed))
  for lines in printed {
    expect lines[1] == links.host_line(links.staying_in(lines[0]))
  }
}

// When a slow host is replaced, and by whom.

test "a slow host is replaced once, even at exactly the margin" {
  story = told(
    "players Ann Bo Cy Dee\nrehost 100ms\nat 2s delay Ann - Bo {each(200ms, 70ms)}\nrun 10m",
    each(1..3),
  )
  [move] = handovers(story) else panic("there's one move")
  expect 5s <= move.time <= 7s and move.news == "Cy takes over as host from Ann."
  expect move.reason
    == "Host: Cy, whose worst round trip is 40ms. Dee's is the same, but Cy joined first."
  expect story.ends_with("  Ann, Bo, Cy and Dee: playing in session 2, hosted by Cy.\n")
}

test "the first host can be replaced, and doesn't take over again by drawing level" {
  story = told(
    """
      players A B C
      host C
      rehost 50ms
      delay A - C 60ms
      at 20s delay A - C 20ms
      at 30s delay B - C 100ms
      run 60s
      """,
    each(1..6),
  )
  [first, second] = handovers(story) else panic("there are two moves")
  expect 3s <= first.time <= 5s and first.news == "B takes over as host from C."
  expect first.reason == "Host: B, whose worst round trip is 40ms. A's is 120ms."
  expect 33s <= second.time <= 35s and second.news == "A takes over as host from B."
}

test "a tie for the new host goes by standing" {
  lines = "players A B C D\njoin *\nat 2s cut A - *\nat 10s heal * - *\nat 30s delay B - C 200ms\n"
  seed = each(1..6)
  story = told("{lines}rehost 100ms\nrun 50s", seed)
  expect story.cut_text("30.000s").0 == told("{lines}run 50s", seed).cut_text("30.000s").0
  [move] = handovers(story) else panic("there's one move")
  expect 33s <= move.time <= 35s and move.news == "D takes over as host from B."
  expect move.reason
    == "Host: D, whose worst round trip is 40ms. A's is the same, but D joined first."
}

test "nothing happens below the margin, over two spikes, or if nobody would do better" {
  (margin, link, delays) = each(
    (100ms, "Ann - Bo", "69ms"),
    (100ms, "Ann - Bo", "200ms 20ms 200ms 20ms"),
    (1ms, "Ann - *", "200ms"),
  )
  var lines = "players Ann Bo Cy Dee\n"
  var expected = "  0.000s  Session 1: Ann, Bo, Cy and Dee. Host: Ann.\n"
  for at, delay in delays.words().list() {
    lines += "at {2 * at + 2}s delay {link} {delay}\n"
    expected += "  {2 * at + 2}.000s  * delay {link} {delay}\n"
  }

  expected += " 30.000s  The run ends.\n"
  expected += "            Ann, Bo, Cy and Dee: playing in session 1, hosted by Ann.\n"
  expect told("{lines}rehost {margin}\nrun 30s\n") == expected
}

test "the 3s start again with each new host" {
  story = told(
    "players A B C D\nrehost 100ms\nat 2s delay A - B 200ms\nat 5600ms delay B - C 200ms\nrun 20s",
    each(1..6),
  )
  [first, second] = handovers(story) else panic("there are two moves")
  expect first.news == "C takes over as host from A."
    and second.news == "D takes over as host from C."
  expect second.time >= first.time + 3s
}

// Some of these times fall within the vote, so the new host looks slow from its first moment.
test "a host that turns slow as it takes over gets its own 3s" {
  lines = "players A B C D\nrehost 100ms\ndelay * - * 100ms\nat 2s delay A - B 200ms\n"
  moved = handovers(told("{lines}at {each(54..58) * 100}ms delay B - C 200ms\nrun 20s"))
  expect moved.size == 2 and moved[1].time >= moved[0].time + 3s
}

// The guests join one at a time, last first, so that standing differs from the scenario's order.
test "each move matches the real delays, and comes 3s to 5s after they change" (
  seed: u32,
  consoles: Players,
) {
  var rng = random.new(seed), links = Wiring.new(consoles - 2, 2)
  everyone = links.everyone()
  members = everyone[..consoles - 2] + [consoles - 1, consoles - 2]
  joins = "join {names[consoles - 1]}\nat 6s join *\n"
  margin = [1ms, 15ms, 55ms, 70ms][rng.below(4)]
  var host = 0, expected = List<Handover>()
  for changed in [13s, 19s, 25s] {
    links.set_delays(changed, [5ms, 20ms, 35ms, 90ms], edit rng)
    next = links.next_host(host, members, margin)
    if next != host {
      expected.push(Handover {
        time: changed + 3s,
        news: handover_line(host, next),
        reason: links.host_line(members),
      })
    }

    host = next
  }

  moved = handovers(told("{links.script}{joins}rehost {margin}\nrun 34s", seed))
  expect moved.size == expected.size
  for at, earliest in expected {
    expect earliest.time <= moved[at].time <= earliest.time + 2s
    expect moved[at].news == earliest.news and moved[at].reason == earliest.reason
  }
}

test "steady delays move hosting once at most, on slow and lossy links with rival ballots" (
  seed: u32,
  players: Players,
) {
  var rng = random.new(seed), links = Wiring.new(players)
  slowest_ms = [100, 1000, 2800][rng.below(3)]
  links.set_delays(0s, List.filled_by(6, _ => rng.below(slowest_ms) * 1ms), edit rng)
  margin = rng.between(1, slowest_ms / 4) * 1ms
  noise = "loss * - * {rng.below(15)}%\nat {rng.below(12_000)}ms propose *\n"
  story = told("{links.script}{noise}rehost {margin}\nrun 90s", seed)
  next = links.next_host(0, links.everyone(), margin)
  expected: List<(Text, Text)> = [(handover_line(0, next), links.host_line(links.everyone()))]
  expect handovers(story).map(move => (move.news, move.reason))
    == if next == 0 { [] } else { expected }
  expect not story.contains("leaves")
}

// Spikes, and ballots that were opened early.

// The host is the best, or just within the margin, and the early ballot lets a plan out at once.
test "a spike of 2s never moves hosting, on links of up to 300ms" (seed: u32, players: Players) {
  var rng = random.new(seed), lines = ""
  delays = List.filled_by(
    players,
    _ => List.filled_by(players, _ => [0, 300, rng.below(300)][rng.below(3)]),
  )
  start = rng.below([200, 6000][rng.below(2)])
  everyone = first_players(players).players()
  for from in everyone {
    for to in everyone.filter(peer => peer != from) {
      (link, usual) = ("delay {names[from]} > {names[to]}", delays[from][to])
      lines += "{link} {usual}ms\n"
      if not rng.chance(if from == 0 or to == 0 { 0.5 } else { 0.05 }) { continue }
      spike = usual + rng.between(1, [60, 900, 4000][rng.below(3)])
      lines += "at {start}ms {link} {spike}ms\nat {start + 2000}ms {link} {usual}ms\n"
    }
  }

  worst = everyone.map(
    a => everyone.map(b => if a == b { 0 } else { delays[a][b] + delays[b][a] }).max() else 0
  )
  margin = worst[0] - (worst.min() else 0) + 1
  lines += "rehost {margin}ms\npropose {names[rng.below(players)]}\nrun {start + 7000}ms"
  expect play(lines, seed, players).plans() == []
}

test "a spike of 2s on lossy links doesn't move hosting, though a slow spell left a ballot open" {
  lines = """
    players A B C
    rehost 50ms
    delay * - * 300ms
    loss * - * 20%
    at 2s delay A - B 350ms
    at 4.7s delay A - B 300ms
    at 30s delay A - B 350ms
    at 32s delay A - B 300ms
    run 40s
    """

  expect told(lines, 12).ends_with("  A, B and C: playing in session 1, hosted by A.\n")
}

// Loss, a cut or slow links can each hide the end of the spike.
test "a spike of 2s only moves hosting after an earlier ballot if it would have anyway" (
  seed: u32,
) {
  var rng = random.new(seed)
  players = rng.between(3, 5)
  usual = [300, rng.below(300), rng.below(1000)][rng.below(3)]
  var lines = "rehost 50ms\ndelay * - * {usual}ms\nloss * - * {[0, 20, 40][rng.below(3)]}%\n"
  lines += "at 5s delay A - B {usual + 50}ms\nat 7s delay A - B {usual}ms\nrun 14s\n"
  if rng.chance(0.3) { lines += "at 7s cut A - B\nat 7800ms heal A - B\n" }
  earlier = "at {rng.below(5000)}ms propose {names[rng.below(players)]}"
  expect play("{lines}{earlier}", seed, players).plans() == []
    or play(lines, seed, players).plans() != []
}

test "on quick links that lose nothing, an earlier ballot replaces a slow host" {
  story = told("players A B C\nrehost 100ms\npropose B\nat 5s delay A - B 200ms\nrun 10s")
  expect story.contains("B proposes session 2, to make C the host.") and not story.contains("B-2")
}

test "on lossy links, an earlier ballot gives way to a new one to replace a slow host" {
  story = told(
    "players A B C\nrehost 100ms\nloss * - * 20%\npropose B\nat 5s delay A - B 200ms\nrun 15s\n"
  )
  expect story == """
      0.000s  Session 1: A, B and C. Host: A.
      0.000s  * loss * - * 20%
      0.000s  * propose B
      0.000s  B opens ballot B-1 for session 2.
      5.000s  * delay A - B 200ms
      8.281s  B opens ballot B-2 for session 2.
      8.327s  A opens ballot A-2 for session 2.
      8.581s  B proposes session 2, to make C the host.
      8.601s  Session 2 is ratified: C counts 2 of 3 votes in ballot B-2.
                Voted: B and C.
      8.601s  C takes over as host from A.
                Host: C, whose worst round trip is 40ms. A's is 400ms.
     15.000s  The run ends.
                A, B and C: playing in session 2, hosted by C.

    """
}

// Replacing a host while links break or players ask.

test "a slow host is replaced, though two others lose touch for 1.5s in every 3s" {
  var lines = "rehost 100ms\ndelay A - B 200ms\nrun 8s\n"
  for at in 0..6000 by 3000 {
    lines += "at {at}ms cut D - E\nat {at + 1500}ms heal D - E\n"
  }

  expect play(lines, each(1..4), 5).plans().map(ratified => (ratified.members, ratified.host))
    == [(first_players(5), 2)]
}

// D is ready as hosting moves, and E and F aren't yet. Taking D in would keep them both out.
test "a change of host lets nobody in early" {
  lines = "guests D E F\nrehost 100ms\ncut D - E,F\njoin D\nat 1500ms join E,F\n"
  outcome = play("{lines}at 500ms delay A - B 200ms\nrun 7s", each(1..4), 3)
  expect outcome.rosters() == [first_players(3), group_of([0, 1, 2, 4, 5])]
}

test "a link that breaks as hosting moves still removes its newer end" {
  lines = "rehost 100ms\ndelay A - B 200ms\nat {each(20..36) * 100}ms cut C - D\nrun 10s"
  outcome = play(lines, players: 4)
  expect outcome.rosters().last() == first_players(3) and outcome.nodes[0].host() == 2
}

test "through any storm, a plan that keeps the roster gains the margin and keeps the standing" (
  seed: u32,
  players: Players,
) {
  var rng = random.new(seed)
  margin = rng.between(1, 200) * 1ms
  var lines =
    "rehost {margin}\njoin *\nloss * - * {rng.below(50)}%\njitter * - * {rng.below(40)}ms\n"
  for _ in 0..rng.between(1, 8) {
    (links, start) = (random_links(edit rng, players), rng.below(25_000))
    lines += "at {start}ms cut {links}\nat {start + rng.below(5000)}ms heal {links}\n"
    lines += "at {rng.below(30_000)}ms delay {random_links(edit rng, players)} {rng.below(300)}ms\n"
    lines += "at {rng.below(30_000)}ms propose {names[rng.below(players)]}\n"
  }

  outcome = play("{lines}at 30s loss * - * 0%\nrun 55s", seed, players)
  var host = 0
  for ratified in outcome.plans() {
    if ratified.members == ratified.previous {
      expect worst_delay(host, ratified.members, ratified.reports)
        >= worst_delay(ratified.host, ratified.members, ratified.reports) + margin
      expect ratified.next_standing() == ratified.standing
    }

    host = ratified.host
  }

  expect outcome.nodes.all(console => console.membership.members() == first_players(players))
}
