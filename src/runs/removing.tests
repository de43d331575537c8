// Whole runs in which somebody has to leave.
import random
import ../helpers { first_players, group_of }
import ../wiring { Players, Span, Wiring, names, random_links, staying_line }
import ./harness { explanations, play, play_script, told, uneven_links }

// Plays out the model's script with `lines` added, and returns the players of each new session.
fn rosters_on(links: Wiring, lines: Str, seed: Int) -> List<List<Int>> {
  play_script("{links.script}{lines}", seed).rosters().map(roster => roster.players())
}

// Who leaves, and the reasons that they're given.

test "two players reach the host but not each other, and the newer one leaves" {
  outcome = play("delay * - * 50ms\ndelay C - * 30ms\nat 1s cut G - H\nrun 6s", each(1..4))
  expect outcome.rosters() == [first_players(7)] and outcome.plans()[0].host == 2
  expect outcome.nodes.all(console => console.membership.session() == 2)
}

test "on quick links, a removal waits no longer than it has to" {
  expect told("players A B C D\nat 20s cut B > C,D\nrun 30s\n") == """
      0.000s  Session 1: A, B, C and D. Host: A.
     20.000s  * cut B > C,D
     23.089s  C opens ballot C-1 for session 2.
     23.289s  C proposes session 2, without B.
     23.347s  Session 2 is ratified: B counts 3 of 4 votes in ballot C-1.
                Voted: A, B and C.
                Staying: A, C and D.
                Host: A, whose worst round trip is 40ms. C's is the same, but A joined first.
                B leaves: B isn't heard by C or D.
                  The largest group with B has 2, and this one has 3.
     23.347s  B finds out by counting the votes, and leaves.
     30.000s  The run ends.
                A, C and D: playing in session 2, hosted by A.
                B: left.

    """
}

test "a one-way cut is told in full, on links with loss and jitter" {
  story =
    told("players A B C D E\nloss * - * 20%\njitter E - * 80ms\nat 5s cut E > B,C\nrun 30s\n", 3)
  expect story == """
      0.000s  Session 1: A, B, C, D and E. Host: A.
      0.000s  * loss * - * 20%
      0.000s  * jitter E - * 80ms
      5.000s  * cut E > B,C
      8.163s  B opens ballot B-1 for session 2.
      8.164s  A opens ballot A-1 for session 2.
      8.173s  C opens ballot C-1 for session 2.
      8.373s  C proposes session 2, without E.
      8.461s  Session 2 is ratified: A counts 3 of 5 votes in ballot C-1.
                Voted: A, C and D.
                Staying: A, B, C and D.
                Host: A, whose worst round trip is 40ms. B's is the same, but A joined first.
                E leaves: E isn't heard by B or C.
                  The largest group with E has 3, and this one has 4.
      8.469s  E finds out by counting the votes, and leaves.
     30.000s  The run ends.
                A, B, C and D: playing in session 2, hosted by A.
                E: left.

    """
}

test "a majority goes on without a minority that it can't hear, however well that's connected" {
  outcome = play(
    "at 1s cut A,B,C - D,E,F,G,H\nat 1s cut D - E,F\nat 1s cut G - H,E\nat 1s cut F - H\nrun 7s"
  )
  expect outcome.rosters() == [group_of([3, 6])]
  expect outcome.nodes[0].shown_status(7s) == :no_majority
}

test "a session can shrink twice, to fewer than half of its founders" {
  outcome = play("at 1s cut A,B,C - *\nat 6s cut D,E - *\nrun 11s")
  expect outcome.rosters() == [group_of([3, 4, 5, 6, 7]), group_of([5, 6, 7])]
}

test "a player leaves once, however many later sessions they hear of" {
  story = told("players Ann Bo Cy Dee\ncut Cy - Dee\nat 5s cut Bo - Cy\nrun 10s")
  expect story.contains("Session 3 is ratified")
  expect story.count("Dee finds out") == 1 and story.count("Cy finds out") == 1
}

test "one failure leaves exactly the best group that the real links allow" (
  seed: u32,
  players: Players,
) {
  var rng = random.new(seed), links = Wiring.new(players)
  for _ in 0..rng.between(1, 5) {
    links.set_cut(1s, random_links(edit rng, players), is_cut: true)
  }

  rosters = rosters_on(links, "run 9s", seed)
  match links.proposer(links.everyone()) {
    some(proposer) => expect rosters == [links.groups(proposer, links.everyone())[0]]
    none => expect rosters == []
  }
}

test "the printed rosters, hosts and reasons match the real links, through two failures" (
  seed: u32,
  players: Players,
) {
  var rng = random.new(seed), links = Wiring.new(players)
  var members = links.everyone(), expected = List<List<Text>>()
  for time in [1s, 9s] {
    // The delays change as well, so old measurements would pick the wrong host. With few of them,
    // there are ties.
    links.set_delays(time, [5ms, 20ms, 35ms, 90ms], edit rng)
    if rng.chance(0.25) {
      links.deafen_minority(time, edit rng)
    } else {
      links.break_links(time, edit rng)
    }

    proposer = links.proposer(members) else continue
    staying = links.groups(proposer, members)[0]
    if staying == members { continue }
    leavers = members.filter(player => not staying.has(player))
    reasons = leavers.flat_map(leaver => links.departure_lines(leaver, proposer, members))
    expected.push([staying_line(staying), links.host_line(staying)] + reasons)
    members = staying
  }

  expect explanations(told("{links.script}run 17s", seed)) == expected
}

// Who can hear the vote.

test "a ring ratifies through relays, though nobody reaches a majority directly" {
  ring = names.map(name => "heal {name} - {names[((names.find(name) else 0) + 1) % 8]}").join("\n")
  expect play("cut * - *\n{ring}\nrun 8s").rosters() == [group_of([0, 1])]
}

test "a group that can't hear the vote doesn't win a tie" {
  story = told("players A B C D E\nat 2s cut C,D,E > A,B\nat 3s cut C - E\nrun 20s\n")
  expect story == """
      0.000s  Session 1: A, B, C, D and E. Host: A.
      2.000s  * cut C,D,E > A,B
      3.000s  * cut C - E
      5.989s  C opens ballot C-1 for session 2.
      6.051s  E opens ballot E-1 for session 2.
      6.351s  E proposes session 2, without A, B or E.
      6.428s  Session 2 is ratified: C counts 3 of 5 votes in ballot E-1.
                Voted: C, D and E.
                Staying: C and D.
                Host: C, whose worst round trip is 40ms. D's is the same, but C joined first.
                A leaves: A can't hear C or D.
                  A can't hear the vote, by any route.
                B leaves: B can't hear C or D.
                  B can't hear the vote, by any route.
                E leaves: E has no link with C.
                  A group with E is just as large, but the tie goes to C, who joined earlier.
      6.628s  E finds out from D, and leaves.
     20.000s  The run ends.
                A and B: stuck in session 1, hearing from no majority, and unaware of being removed.
                C and D: playing in session 2, hosted by C.
                E: left.

    """
}

test "a group that can't hear the vote doesn't stay, though it's the largest" {
  story = told(
    "players A B C D E F G\nat 2s cut D,E,F,G > A,B,C\nat 2s cut D - F\nat 3s cut E - G\nrun 20s\n"
  )
  expect story == """
      0.000s  Session 1: A, B, C, D, E, F and G. Host: A.
      2.000s  * cut D,E,F,G > A,B,C
      2.000s  * cut D - F
      3.000s  * cut E - G
      5.951s  E opens ballot E-1 for session 2.
      6.151s  E proposes session 2, without A, B, C, F or G.
      6.228s  Session 2 is ratified: G counts 4 of 7 votes in ballot E-1.
                Voted: D, E, F and G.
                Staying: D and E.
                Host: D, whose worst round trip is 40ms. E's is the same, but D joined first.
                A leaves: A can't hear D or E.
                  A can't hear the vote, by any route.
                B leaves: B can't hear D or E.
                  B can't hear the vote, by any route.
                C leaves: C can't hear D or E.
                  C can't hear the vote, by any route.
                F leaves: F has no link with D.
                  A group with F is just as large, but the tie goes to D, who joined earlier.
                G leaves: G has no link with E.
                  A group with G is just as large, but the tie goes to E, who joined earlier.
      6.228s  G finds out by counting the votes, and leaves.
      6.271s  F finds out by counting the votes, and leaves.
     20.000s  The run ends.
                A, B and C: stuck in session 1, hearing from no majority, and unaware of being removed.
                D and E: playing in session 2, hosted by D.
                F and G: left.

    """
}

test "a player who would have left anyway is still said not to hear the vote" {
  story = told("players A B C\nat 2s cut * > A\nrun 10s\n")
  expect story == """
      0.000s  Session 1: A, B and C. Host: A.
      2.000s  * cut * > A
      5.081s  B opens ballot B-1 for session 2.
      5.089s  C opens ballot C-1 for session 2.
      5.289s  C proposes session 2, without A.
      5.309s  Session 2 is ratified: B counts 2 of 3 votes in ballot C-1.
                Voted: B and C.
                Staying: B and C.
                Host: B, whose worst round trip is 40ms. C's is the same, but B joined first.
                A leaves: A can't hear B or C.
                  A can't hear the vote, by any route.
     10.000s  The run ends.
                A: stuck in session 1, hearing from no majority, and unaware of being removed.
                B and C: playing in session 2, hosted by B.

    """
}

test "a group can hear the vote through players who are about to leave" {
  story = told(
    "players A B C D E\nat 2s cut C,E > A,B\nat 2s cut D > A\nat 2s cut B > D\nat 3s cut C - E\nrun 20s\n"
  )
  expect story == """
      0.000s  Session 1: A, B, C, D and E. Host: A.
      2.000s  * cut C,E > A,B
      2.000s  * cut D > A
      2.000s  * cut B > D
      3.000s  * cut C - E
      5.989s  C opens ballot C-1 for session 2.
      6.051s  E opens ballot E-1 for session 2.
      6.251s  E proposes session 2, without C, D or E.
      6.328s  Session 2 is ratified: B counts 3 of 5 votes in ballot E-1.
                Voted: B, D and E.
                Staying: A and B.
                Host: A, whose worst round trip is 40ms. B's is the same, but A joined first.
                C leaves: C isn't heard by A or B.
                  A group with C is just as large, but the tie goes to A, who joined earlier.
                D leaves: D can't hear B; D isn't heard by A.
                  A group with D is just as large, but the tie goes to A, who joined earlier.
                E leaves: E isn't heard by A or B.
                  A group with E is just as large, but the tie goes to A, who joined earlier.
      6.328s  C finds out by counting the votes, and leaves.
      6.401s  E finds out from B, and leaves.
      6.409s  D finds out from C, and leaves.
     20.000s  The run ends.
                A and B: playing in session 2, hosted by A.
                C, D and E: left.

    """
}

test "whoever is chosen plays on, even if a minority can't hear the rest" (
  seed: u32,
  players: Players,
) {
  var rng = random.new(seed), links = Wiring.new(players)
  links.deafen_minority(1s, edit rng)
  story = told("{links.script}run 9s", seed)
  [lines] = explanations(story) else panic("one failure takes one session")
  staying = lines[0].trim_prefix("Staying: ").trim_suffix(".")
  expect story.contains("  {staying}: playing in session 2")
}

// Removals beside slow links.

test "slow links still reach a decision" {
  outcome = play("delay * - * 1500ms\nat 6s cut A - B\nrun 60s", players: 4)
  expect outcome.rosters() == [group_of([0, 2, 3])]
}

test "a removal beside a slow link is told in full, with its longer wait" {
  story = told("players A B C\ndelay A - B 2.5s\nat 20s cut * > B\n")
  expect story == """
      0.000s  Session 1: A, B and C. Host: A.
      0.000s  * delay A - B 2.5s
     20.000s  * cut * > B
     34.589s  C opens ballot C-1 for session 2.
     34.689s  C proposes session 2, without B.
     34.709s  Session 2 is ratified: A counts 2 of 3 votes in ballot C-1.
                Voted: A and C.
                Staying: A and C.
                Host: A, whose worst round trip is 40ms. C's is the same, but A joined first.
                B leaves: B can't hear A or C.
                  B can't hear the vote, by any route.
     50.000s  The run ends.
                A and C: playing in session 2, hosted by A.
                B: stuck in session 1, hearing from no majority, and unaware of being removed.

    """
}

test "a player who hears nobody leaves, though a slow link is late to show it" {
  story = told("players A B C\ndelay A - B 2.5s\nat 20s cut * > B", each(1..4))
  expect explanations(story).map(lines => lines[0]) == ["Staying: A and C."]
  expect story.contains("  A and C: playing in session 2, hosted by A.\n")
}

test "a cut to a slow player and a quick one costs neither their seat" {
  story = told("players A B C D\ndelay D - * 1.3s\nat 20s cut B > C,D", each(1..4))
  expect explanations(story).map(lines => lines[0]) == ["Staying: A, C and D."]
  expect story.contains("  A, C and D: playing in session 2, hosted by A.\n")
}

// Slows one link or all of one player's, in either direction or both, and not always by as much.
fn slow_links(edit rng: random.Rng, players: Int) -> Text {
  var order = copy names[..players], lines = ""
  rng.shuffle(edit order)
  slowest_ms = [2800, rng.between(300, 2800)][rng.below(2)]
  is_even = rng.chance(0.7)
  for peer in order[1..if rng.chance(0.3) { 2 } else { players }] {
    for link in ["{order[0]} > {peer}", "{peer} > {order[0]}"] {
      delay_ms = [slowest_ms, 20, rng.below(slowest_ms)][if is_even { 0 } else { rng.below(3) }]
      lines += "delay {link} {delay_ms}ms\n"
    }
  }

  lines
}

test "cuts that come together leave the same players beside slow links as on quick ones" (
  seed: u32,
  players: Players,
) {
  var rng = random.new(seed), cuts = ""
  for _ in 0..rng.between(1, 2 * players) {
    cuts += "at 9s cut {random_links(edit rng, players)}\n"
  }

  delays = "delay * - * {[20, 300][rng.below(2)]}ms\n{slow_links(edit rng, players)}"
  expect play("{delays}{cuts}run 90s", seed, players).rosters()
    == play("{cuts}run 17s", seed, players).rosters()
}

test "waiting for slow links doesn't keep a broken session going" (seed: u32, players: Players) {
  var rng = random.new(seed), links = Wiring.new(players)
  var lines = "run 90s\nloss * - * {rng.below(30)}%\n"
  lines += uneven_links(edit rng, players, 2800, has_jitter: true)
  for _ in 0..rng.between(1, 3) {
    links.set_cut(rng.below(10_000) * 1ms, random_links(edit rng, players), is_cut: true)
  }

  expect links.is_at_rest(rosters_on(links, lines, seed).last() else links.everyone())
}

// Removals while links flap.

test "a dead console is removed, though the other two lose touch for 2s in every 4s" {
  var lines = "run 25s\nat 1s cut C - *\n"
  for second in 1..23 by 4 {
    lines += "at {second}s cut A - B\nat {second + 2}s heal A - B\n"
  }

  expect play(lines, each(1..4), 3).rosters() == [first_players(2)]
}

// As many consoles die as can be spared, so the majority needs every one of the rest.
test "a majority that keeps losing touch still removes the dead" (seed: u32, players: Players) {
  var rng = random.new(seed), order = first_players(players).players()
  rng.shuffle(edit order)
  (flapper, dead) = (names[order[0]], order.last_items((players - 1) / 2))
  var lines = uneven_links(edit rng, players, 300, has_jitter: true)
  for player in dead { lines += "at 1s cut {names[player]} - *\n" }
  links = ["{flapper} - *", "{flapper} > *", "* > {flapper}"][rng.below(3)]
  up_ms = rng.between(800, 2000)
  var at = 1000
  for _ in 0..16 {
    lines += "at {at}ms loss {links} 100%\n"
    at += rng.between(1200, [2000, 8000][rng.below(2)])
    lines += "at {at}ms loss {links} 0%\n"
    at += up_ms
  }

  roster = play("{lines}run {at}ms", seed, players).rosters().last() else first_players(players)
  expect not dead.any(player => roster.has(player))
}

test "short outages beside a dead link remove only its newer end, and by themselves nobody" {
  var lines = "players A B C D E F G H\n"
  var quiet = "  0.000s  Session 1: A, B, C, D, E, F, G and H. Host: A.\n"
  for start in 3..=18 by 3 {
    for (second, step) in [(start, "cut * - *"), (start + 2, "heal * - *")] {
      lines += "at {second}s {step}\n"
      quiet += "{"{second}".pad_start(3)}.000s  * {step}\n"
    }
  }

  quiet += " 50.000s  The run ends.\n"
  quiet += "            A, B, C, D, E, F, G and H: playing in session 1, hosted by A.\n"
  seed = each(1..4)
  expect told(lines, seed) == quiet
  expect told("{lines}at 2s loss G - H 100%", seed)
    .contains("  A, B, C, D, E, F and G: playing in session 2, hosted by A.\n")
}

// The links come back for long enough to connect, which takes three trips and a tick for each.
test "any run of short outages beside a dead link removes only its newer end" (
  seed: u32,
  players: Players,
) {
  var rng = random.new(seed)
  everyone = first_players(players).players()
  [older, newer] = rng.sample(everyone, 2).sorted() else panic("two were drawn")
  slowest_ms = [20, 300][rng.below(2)]
  var lines = uneven_links(edit rng, players, slowest_ms, has_jitter: true)
  lines += "at {rng.between(2000, 6000)}ms loss {names[older]} - {names[newer]} 100%\n"
  var at = 3000
  for _ in 0..rng.between(6, 12) {
    links = if rng.chance(0.7) { "* - *" } else { "{random_links(edit rng, players)}" }
    lines += "at {at}ms cut {links}\n"
    at += rng.between(1200, 2000)
    lines += "at {at}ms heal {links}\n"
    at += rng.between(3 * (slowest_ms + 100), 1400)
  }

  expect play("{lines}run {at + 15_000}ms", seed, players).rosters()
    == [group_of(everyone.filter(player => player != newer))]
}

data Switch { time: Duration, links: Span, is_cut: Bool }

test "after any storm, the last session is fully connected or has lost its majority" (
  seed: u32,
  players: Players,
) {
  var rng = random.new(seed), links = Wiring.new(players), switches = List<Switch>()
  var lines = "loss * - * {rng.below(70)}%\njitter * - * {rng.below(400)}ms\n"
  for _ in 0..rng.between(1, 16) {
    time = rng.below(10_000) * 1ms
    match rng.below(4) {
      0 => lines += "at {time} propose {names[rng.below(players)]}\n"
      1 => switches.push(Switch { time, links: random_links(edit rng, players), is_cut: false })
      else => switches.push(Switch { time, links: random_links(edit rng, players), is_cut: true })
    }
  }

  for next in switches.sorted_by(switch => switch.time) {
    links.set_cut(next.time, next.links, next.is_cut)
  }

  rosters = rosters_on(links, "{lines}at 10s loss * - * 0%\nrun 30s", seed)
  expect links.is_at_rest(rosters.last() else links.everyone())
}
