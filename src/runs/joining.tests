// Whole runs in which guests join, or players come back.
import random
import ../helpers { first_players }
import ../wiring { Players, Wiring, joining_line, names, random_links, staying_line }
import ./harness { explanations, play, told, uneven_links }

// Returns "joins." or "leaves." for each time that `name` finds out.
fn seat_changes(story: Str, name: Str) -> List<Text> {
  story.lines()
    .filter(line => line.contains("  {name} finds out "))
    .map(line => "{line.cut_last(' ').1 else ""}")
}

// Asking, and waiting.

test "a guest that hasn't asked sends nothing, not even the news" {
  story = told("players A B C\nguests D\ncut C - A,B\nrun 10s")
  expect story.starts_with("  0.000s  Session 1: A, B and C. Host: A.\n")
  expect story.contains(
    "C: stuck in session 1, hearing from no majority, and unaware of being removed.\n"
  )
  expect story.ends_with("D: never asked to join.\n")
}

test "a console doesn't ask until it knows that it has no seat" {
  story = told("players A B C\nat 2s cut C - *\nat 10s join C\nrun 30s\n")
  expect story == """
      0.000s  Session 1: A, B and C. Host: A.
      2.000s  * cut C - *
      5.027s  A opens ballot A-1 for session 2.
      5.127s  A proposes session 2, without C.
      5.147s  Session 2 is ratified: B counts 2 of 3 votes in ballot A-1.
                Voted: A and B.
                Staying: A and B.
                Host: A, whose worst round trip is 40ms. B's is the same, but A joined first.
                C leaves: the proposer had no recent link report from C.
     10.000s  * join C
     30.000s  The run ends.
                A and B: playing in session 2, hosted by A.
                C: stuck in session 1, hearing from no majority, and unaware of being removed.

    """
}

test "a leaver that asks waits for its broken link" {
  story = told("players Ann Bo Cy\nat 2s cut Bo - Cy\nat 10s join Cy\nrun 30s\n")
  expect story == """
      0.000s  Session 1: Ann, Bo and Cy. Host: Ann.
      2.000s  * cut Bo - Cy
      5.081s  Bo opens ballot Bo-1 for session 2.
      5.089s  Cy opens ballot Cy-1 for session 2.
      5.189s  Cy proposes session 2, without Cy.
      5.209s  Session 2 is ratified: Ann counts 2 of 3 votes in ballot Cy-1.
                Voted: Ann and Cy.
                Staying: Ann and Bo.
                Host: Ann, whose worst round trip is 40ms. Bo's is the same, but Ann joined first.
                Cy leaves: Cy has no link with Bo.
                  A group with Cy is just as large, but the tie goes to Bo, who joined earlier.
      5.247s  Cy finds out from Ann, and leaves.
     10.000s  * join Cy
     30.000s  The run ends.
                Ann and Bo: playing in session 2, hosted by Ann.
                Cy: waiting to join, not connected with Bo.

    """
}

test "guests wait until they connect with everyone, and a member doesn't ask" {
  story = told("""
    players Ann Bo Cy
    guests Ivy Jo Kit#7
    cut Ivy,Jo - Cy
    at 2s join Ann,Ivy,Jo
    run 30s
    """)
  expect story == """
      0.000s  Session 1: Ann, Bo and Cy. Host: Ann.
      0.000s  * cut Ivy,Jo - Cy
      2.000s  * join Ann,Ivy,Jo
     30.000s  The run ends.
                Ann, Bo and Cy: playing in session 1, hosted by Ann.
                Ivy and Jo: waiting to join, not connected with Cy.
                Kit#7: never asked to join.

    """
}

test "an asker that's behind goes by the latest session that it knows" {
  story = told("""
    players A B C D E
    at 2s cut D - E
    at 10s cut E - *
    at 15s cut C - D
    at 20s join E
    run 30s
    """)
  expect story == """
      0.000s  Session 1: A, B, C, D and E. Host: A.
      2.000s  * cut D - E
      4.951s  E opens ballot E-1 for session 2.
      5.051s  E proposes session 2, without E.
      5.101s  Session 2 is ratified: A counts 3 of 5 votes in ballot E-1.
                Voted: A, B and E.
                Staying: A, B, C and D.
                Host: A, whose worst round trip is 40ms. B's is the same, but A joined first.
                E leaves: E has no link with D.
                  A group with E is just as large, but the tie goes to D, who joined earlier.
      5.109s  E finds out by counting the votes, and leaves.
     10.000s  * cut E - *
     15.000s  * cut C - D
     17.989s  C opens ballot C-1 for session 3.
     18.189s  C proposes session 3, without D.
     18.247s  Session 3 is ratified: B counts 3 of 4 votes in ballot C-1.
                Voted: A, B and C.
                Staying: A, B and C.
                Host: A, whose worst round trip is 40ms. B's is the same, but A joined first.
                D leaves: D has no link with C.
                  A group with D is just as large, but the tie goes to C, who joined earlier.
     18.247s  D finds out by counting the votes, and leaves.
     20.000s  * join E
     30.000s  The run ends.
                A, B and C: playing in session 3, hosted by A.
                D: left.
                E: waiting to join, not connected with A, B, C or D, and unaware of session 3.

    """
}

test "an asker whose links keep failing is never ready" {
  story = told("""
    players Ann Bo Cy
    guests Ivy
    at 0s cut Ivy > Ann,Cy
    at 0s join Ivy
    at 4s heal Ivy > *
    at 5s cut Ivy > Ann,Cy
    at 8s heal Ivy > *
    at 9s cut Ivy > Ann,Cy
    at 12s heal Ivy > *
    at 13s cut Ivy > Ann,Cy
    at 16s heal Ivy > *
    at 17s cut Ivy > Ann,Cy
    run 20s
    """)
  expect story == """
      0.000s  Session 1: Ann, Bo and Cy. Host: Ann.
      0.000s  * cut Ivy > Ann,Cy
      0.000s  * join Ivy
      4.000s  * heal Ivy > *
      5.000s  * cut Ivy > Ann,Cy
      8.000s  * heal Ivy > *
      9.000s  * cut Ivy > Ann,Cy
     12.000s  * heal Ivy > *
     13.000s  * cut Ivy > Ann,Cy
     16.000s  * heal Ivy > *
     17.000s  * cut Ivy > Ann,Cy
     20.000s  The run ends.
                Ann, Bo and Cy: playing in session 1, hosted by Ann.
                Ivy: waiting to join, not connected with Ann or Cy.

    """
}

test "an asker doesn't bridge a split, or propose" {
  story = told("""
    players A B C D
    guests E
    at 2s cut A,B - C,D
    at 5s join E
    at 15s propose E
    run 30s
    """)
  expect story == """
      0.000s  Session 1: A, B, C and D. Host: A.
      2.000s  * cut A,B - C,D
      5.000s  * join E
     15.000s  * propose E
     30.000s  The run ends.
                A, B, C and D: stuck in session 1, hearing from no majority.
                E: waiting to join, with no decision yet.

    """
}

test "askers on flapping links neither hurry a removal nor put it off" (seed: u32) {
  var rng = random.new(seed), lines = "guests E F G\nat 4s cut C - D\nrun 9s\n"
  for _ in 0..3 {
    (links, start) = ("{names[rng.between(4, 6)]} - {names[rng.below(4)]}", rng.below(7000))
    lines += "at {start}ms cut {links}\nat {start + 1500}ms heal {links}\n"
  }

  proposed_at = [lines, "{lines}at 2s join *"].map(
    text => play(text, seed, 4).timeline
      .first_where(entry => entry.what is :event(_, :proposed(_, _, _)))?.time
  )
  expect proposed_at[0] is not none and proposed_at[1] == proposed_at[0]
}

// Who gets in.

test "those who ask together are weighed together" {
  (cut, joining, ending) = each(
    ("C - D,E", "D and E", "C: waiting to join, not connected with D or E."),
    ("C - D", "C and E", "D: waiting to join, not connected with C."),
  )
  story = told("players A B\nguests C D E\ncut {cut}\nat 2s join C,D,E\nrun 30s", each(1..6))
  expect explanations(story).map(lines => lines[1]) == ["Joining: {joining}."]
  expect story.contains("proposes session 2, with {joining}.\n") and story.contains("2 of 2 votes")
  expect story.contains("  {ending}\n")
}

test "a newcomer may host" {
  story = told(
    "players A B C\nguests D\ndelay * - * 50ms\ndelay D - * 10ms\nat 2s join D\nrun 30s",
    each(1..6),
  )
  expect explanations(story) == [
    [
      "Staying: A, B and C.",
      "Joining: D.",
      "Host: D, whose worst round trip is 20ms. A's is 100ms.",
    ],
  ]
  expect story.ends_with("A, B, C and D: playing in session 2, hosted by D.\n")
}

// D only knows of E through the others' relays.
test "a plan that removes somebody takes in whoever is ready, whoever proposes it" {
  early_ballot = each("", "propose A", "propose D")
  story = told(
    "players A B C D\nguests E\ncut D - E\njoin E\nat 10s cut D - B,C\nrun 30s\n{early_ballot}",
    each(1..6),
  )
  expect story.contains("proposes session 2, with E, without D.\n")
  expect explanations(story) == [
    [
      "Staying: A, B and C.",
      "Joining: E.",
      "Host: A, whose worst round trip is 40ms. B's is the same, but A joined first.",
      "D leaves: D has no link with B or C.",
      "The largest group with D has 2, and 3 stay.",
    ],
  ]
}

test "an asker that's admitted and removed unawares only finds out when it next joins" {
  lines = "players A B C\nguests D\njoin D\nat 5s cut D - *\n"
  missed = told("{lines}run 12s")
  expect explanations(missed).size == 2
  expect missed.ends_with(
    "D: waiting to join, not connected with A, B or C, and unaware of session 2.\n"
  )
  expect seat_changes(told("{lines}at 12s heal D - *"), "D") == ["joins."]
}

test "the story matches the real links as guests join, players leave, and they all come back" (
  seed: u32,
  consoles: Players,
) {
  var rng = random.new(seed)
  guests = rng.below(consoles)
  var links = Wiring.new(consoles - guests, guests)
  var members = copy links.everyone()[..consoles - guests], expected = List<List<Text>>()
  for round in 0..5 {
    time = round * 9s
    links.set_delays(time, [5ms, 20ms, 35ms, 90ms], edit rng)
    match round {
      0 => links.break_outside(time, members, edit rng)
      2 => links.heal(time)
      else => links.break_links(time, edit rng)
    }

    proposer = links.proposer(members) else break
    staying = links.groups(proposer, members)[0]
    joining = links.joiners(staying, members)
    if staying + joining == members { continue }
    var lines: List<Text> = [staying_line(staying)]
    if joining.size > 0 { lines.push(joining_line(joining)) }
    leavers = members.filter(player => not staying.has(player)).sorted()
    reasons =
      leavers.flat_map(leaver => links.departure_lines(leaver, proposer, members, joining.size > 0))
    expected.push(lines + [links.host_line(staying + joining)] + reasons)
    members = staying + joining
  }

  expect explanations(told("{links.script}join *\nrun 45s", seed)) == expected
}

// Standing.

test "a comeback is told in full, from the removal to the tie that it then loses" {
  story =
    told("players A B C D\njoin *\nat 2s cut A - *\nat 10s heal * - *\nat 30s cut A - D\nrun 50s\n")
  expect story == """
      0.000s  Session 1: A, B, C and D. Host: A.
      0.000s  * join *
      2.000s  * cut A - *
      4.981s  B opens ballot B-1 for session 2.
      4.989s  C opens ballot C-1 for session 2.
      5.189s  C proposes session 2, without A.
      5.301s  Session 2 is ratified: D counts 3 of 4 votes in ballot C-1.
                Voted: B, C and D.
                Staying: B, C and D.
                Host: B, whose worst round trip is 40ms. C's is the same, but B joined first.
                A leaves: the proposer had no recent link report from A.
     10.000s  * heal * - *
     10.028s  A finds out from D, and leaves.
     15.381s  B opens ballot B-1 for session 3.
     15.389s  C opens ballot C-1 for session 3.
     15.589s  C proposes session 3, with A.
     15.609s  Session 3 is ratified: B counts 2 of 3 votes in ballot C-1.
                Voted: B and C.
                Staying: B, C and D.
                Joining: A.
                Host: B, whose worst round trip is 40ms. C's is the same, but B joined first.
     15.701s  A finds out from B, and joins.
     30.000s  * cut A - D
     33.008s  D opens ballot D-1 for session 4.
     33.027s  A opens ballot A-1 for session 4.
     33.208s  D proposes session 4, without A.
     33.301s  Session 4 is ratified: A counts 3 of 4 votes in ballot D-1.
                Voted: A, B and D.
                Staying: B, C and D.
                Host: B, whose worst round trip is 40ms. C's is the same, but B joined first.
                A leaves: A has no link with D.
                  A group with A is just as large, but the tie goes to D, who joined earlier.
     33.301s  A finds out by counting the votes, and leaves.
     50.000s  The run ends.
                A: waiting to join, not connected with D.
                B, C and D: playing in session 4, hosted by B.

    """
}

test "a player who comes back stands last" {
  story = told(
    "players A B C D\njoin *\nat 2s cut A - *\nat 10s heal * - *\nat 30s cut A - D\nrun 50s",
    each(1..6),
  )
  host = "Host: B, whose worst round trip is 40ms. C's is the same, but B joined first."
  expect explanations(story) == [
    ["Staying: B, C and D.", host, "A leaves: the proposer had no recent link report from A."],
    ["Staying: B, C and D.", "Joining: A.", host],
    [
      "Staying: B, C and D.",
      host,
      "A leaves: A has no link with D.",
      "A group with A is just as large, but the tie goes to D, who joined earlier.",
    ],
  ]
  expect story.lines()
    .any(line => line.starts_with(" 15.") and line.contains("Session 3 is ratified"))
  expect seat_changes(story, "A") == ["leaves.", "joins.", "leaves."]
  expect story.contains("  A: waiting to join, not connected with D.\n")
}

test "a session grows from one player, and the earlier newcomer wins a tie" {
  story = told(
    "players A\nguests B C\nat 1s join C\nat 15s join B\nat 30s cut B - C\nrun 50s",
    each(1..6),
  )
  [second, third, fourth] = explanations(story) else panic("there are three new sessions")
  expect second[1] == "Joining: C."
    and story.contains("Session 2 is ratified: A counts 1 of 1 votes")
  expect third[1] == "Joining: B." and story.contains("counts 2 of 2 votes")
  expect fourth[3] == "A group with B is just as large, but the tie goes to C, who joined earlier."
}

// Joining over bad links.

// B, C and D are a majority of session 2. F tells them of it 2.7s before they hear that E connects.
test "a newcomer stays, though the news that it has joined outruns its reports" {
  lines = """
    guests B C D E F
    cut F > A,E
    cut E > F
    delay A,E > B,C,D 2800ms
    delay B,C,D > E 2s
    join F
    at 5s join B,C,D
    at 7800ms join E
    run 25s
    """

  expect play(lines, each(1..4), players: 1).rosters() == [first_players(5)]
}

// Makes guests of all but the first `players`, who each ask at a time of their own.
fn guests_asking(edit rng: random.Rng, players: Int, consoles: Int) -> Text {
  guests = names[players..consoles]
  var lines = "guests {guests.join(" ")}\n"
  for guest in guests { lines += "at {rng.below(6000)}ms join {guest}\n" }
  lines
}

test "every guest joins and nobody leaves, on slow links or through an outage of 2s" (
  seed: u32,
  consoles: Players,
) {
  var rng = random.new(seed)
  players = rng.between(1, consoles - 1)
  (slowest_ms, length) = [(2800, 150s), (1300, 90s), (300, 30s)][rng.below(3)]
  var lines = guests_asking(edit rng, players, consoles)
  lines += uneven_links(edit rng, consoles, slowest_ms, has_jitter: slowest_ms <= 1300)
  if slowest_ms == 300 {
    start = rng.below(12_000)
    lines += "at {start}ms cut {random_links(edit rng, consoles)}\nat {start + 2000}ms heal * - *\n"
  }

  outcome = play("{lines}run {length}", seed, players)
  expect outcome.plans().all(ratified => ratified.leavers() == [])
  expect outcome.nodes.all(console => console.membership.members() == first_players(consoles))
}

test "after any storm has healed, everyone who asks is back" (seed: u32, consoles: Players) {
  var rng = random.new(seed)
  players = rng.between(1, consoles - 1)
  var lines = "{guests_asking(edit rng, players, consoles)}at {rng.below(30_000)}ms join *\n"
  lines += "loss * - * {rng.below(70)}%\njitter * - * {rng.below(400)}ms\n"
  for _ in 0..rng.between(1, 12) {
    (links, start) = (random_links(edit rng, consoles), rng.below(25_000))
    lines += "at {start}ms cut {links}\nat {start + rng.below(8000)}ms heal {links}\n"
    lines += "at {rng.below(30_000)}ms propose {names[rng.below(consoles)]}\n"
  }

  outcome = play("{lines}at 33s loss * - * 0%\nrun 60s", seed, players)
  expect outcome.plans().all(ratified => ratified.members != ratified.previous)
  expect outcome.nodes.all(console => console.membership.members() == first_players(consoles))
}
