import random
import time as times
import ./runs/harness { explanations, told }
import ./wiring { Players, Wiring, handover_line, joining_line, names, staying_line }

// Each NAME.txt in scenarios/ has its story in NAME.out.
const samples = embed "../scenarios/"

fn sample(name: Str) -> Text {
  (_, bytes) = samples.first_where(((file, _)) => file == name) else panic("there's no {name}")
  bytes.utf8_lossy()
}

test "the sample scenarios" {
  name = each("studio", "rivals", "takeover", "split", "comeback", "rehost")
  expect told(sample("{name}.txt")) == sample("{name}.out")
}

test "the ending says who is still deciding" {
  expect told("players Ann Bo Cy\ncut Bo - Cy\nrun 1s")
    .ends_with("Ann, Bo and Cy: in session 1, with broken links and no decision yet.\n")
}

test "the ending says who hasn't heard the news" {
  expect told("players Ann Bo Cy\ncut * > Ann\nrun 5s")
    .contains("Ann: stuck in session 1, hearing from no majority, and unaware of being removed.\n")
}

test "the ending says which way a majority is missing" {
  story = told("players Ann Bo\ncut Ann > Bo\nrun 5s")
  expect story.contains("Ann: stuck in session 1, heard by no majority.\n")
  expect story.contains("Bo: stuck in session 1, hearing from no majority.\n")
}

test "the ending says who has stayed without knowing it" {
  expect told(sample("takeover.txt").replace("run 15s", "run 11s"))
    .contains("Ann: stuck in session 1, hearing from no majority, and unaware of session 2.\n")
}

test "two gamertags that differ after the # are two players" {
  story = told("players Ann#12 Ann#34 Bo\nhost Ann#34\nat 2s cut Ann#12 - Ann#34\nrun 10s\n")
  expect story == """
      0.000s  Session 1: Ann#12, Ann#34 and Bo. Host: Ann#34.
      2.000s  * cut Ann#12 - Ann#34
      4.981s  Ann#34 opens ballot Ann#34-1 for session 2.
      5.027s  Ann#12 opens ballot Ann#12-1 for session 2.
      5.181s  Ann#34 proposes session 2, without Ann#34.
      5.201s  Session 2 is ratified: Bo counts 2 of 3 votes in ballot Ann#34-1.
                Voted: Ann#34 and Bo.
                Staying: Ann#12 and Bo.
                Host: Ann#12, whose worst round trip is 40ms. Bo's is the same, but Ann#12 joined first.
                Ann#34 leaves: Ann#34 has no link with Ann#12.
                  A group with Ann#34 is just as large, but the tie goes to Ann#12, who joined earlier.
      5.309s  Ann#34 finds out from Bo, and leaves.
     10.000s  The run ends.
                Ann#12 and Bo: playing in session 2, hosted by Ann#12.
                Ann#34: left.

    """
}

test "a comment begins at the start of a line, or after white space" {
  story = told("#a quiet game\n  # of two\nplayers Ann#12 C# #Cy Dee\nrun 5s\t# short\n")
  expect story == """
      0.000s  Session 1: Ann#12 and C#. Host: Ann#12.
      5.000s  The run ends.
                Ann#12 and C#: playing in session 1, hosted by Ann#12.

    """
}

// No run does this, so two runs that went different ways are spliced together.
test "a second, different ratification of one session would be shown" {
  script = scenario.parse("players Ann Bo Cy\ncut Bo - Cy\nrun 5s")
  first = simulation.simulate(script, 1)
  second = simulation.simulate(scenario.parse("players Ann Bo Cy\ncut Ann - Bo\nrun 5s"), 1)
  spliced = tell(script, Outcome { ..first, timeline: first.timeline + second.timeline })
  expect spliced.contains("Session 2 is ratified AGAIN, differently")
  expect explanations(spliced).map(lines => lines[0]).first_items(2)
    == ["Staying: Ann and Bo.", "Staying: Ann and Cy."]
}

// Who stays depends on the timing here, but a round trip doesn't.
test "the printed host is the best by the real delays, on slow and lossy links too" (
  seed: u32,
  players: Players,
) {
  var rng = random.new(seed), links = Wiring.new(players)
  links.set_delays(0s, List.filled_by(6, _ => rng.below(1500) * 1ms), edit rng)
  links.break_links(rng.below(6000) * 1ms, edit rng)
  printed = explanations(told("{links.script}loss * - * {rng.below(40)}%\nrun 30s", seed))
  for lines in printed {
    expect lines[1] == links.host_line(links.staying_in(lines[0]))
  }
}

// A change of host as the story tells it. `reason` is the line under the news.
data Handover { time: Duration, news: Text, reason: Text }

fn handovers(story: Str) -> List<Handover> {
  var found = List<Handover>()
  lines = story.lines()
  for at, line in lines {
    if not line.contains("takes over as host") { continue }
    (stamp, some(news)) = line.trim().cut(' ') else panic("a move has a time")
    time = times.parse_duration(stamp) else panic("{stamp} isn't a time")
    found.push(Handover { time, news: news.trim(), reason: lines[at + 1].trim() })
  }

  found
}

test "a slow host is replaced once, even at exactly the margin" {
  story = told(
    "players Ann Bo Cy Dee\nrehost 100ms\nat 2s delay Ann - Bo {each(200ms, 70ms)}\nrun 10m",
    each(1..3),
  )
  [move] = handovers(story) else panic("there's one move")
  expect 5s <= move.time <= 7s and move.news == "Cy takes over as host from Ann."
  expect move.reason
    == "Host: Cy, whose worst round trip is 40ms. Dee's is the same, but Cy joined first."
  expect story.ends_with("  Ann, Bo, Cy and Dee: playing in session 2, hosted by Cy.\n")
}

test "the first host can be replaced, and doesn't take over again by drawing level" {
  story = told(
    """
      players A B C
      host C
      rehost 50ms
      delay A - C 60ms
      at 20s delay A - C 20ms
      at 30s delay B - C 100ms
      run 60s
      """,
    each(1..6),
  )
  [first, second] = handovers(story) else panic("there are two moves")
  expect 3s <= first.time <= 5s and first.news == "B takes over as host from C."
  expect first.reason == "Host: B, whose worst round trip is 40ms. A's is 120ms."
  expect 33s <= second.time <= 35s and second.news == "A takes over as host from B."
}

test "a tie for the new host goes by standing" {
  lines = "players A B C D\njoin *\nat 2s cut A - *\nat 10s heal * - *\nat 30s delay B - C 200ms\n"
  seed = each(1..6)
  story = told("{lines}rehost 100ms\nrun 50s", seed)
  expect story.cut_text("30.000s").0 == told("{lines}run 50s", seed).cut_text("30.000s").0
  [move] = handovers(story) else panic("there's one move")
  expect 33s <= move.time <= 35s and move.news == "D takes over as host from B."
  expect move.reason
    == "Host: D, whose worst round trip is 40ms. A's is the same, but D joined first."
}

test "nothing happens below the margin, over two spikes, or if nobody would do better" {
  (margin, link, delays) = each(
    (100ms, "Ann - Bo", "69ms"),
    (100ms, "Ann - Bo", "200ms 20ms 200ms 20ms"),
    (1ms, "Ann - *", "200ms"),
  )
  var lines = "players Ann Bo Cy Dee\n"
  var expected = "  0.000s  Session 1: Ann, Bo, Cy and Dee. Host: Ann.\n"
  for at, delay in delays.words().list() {
    lines += "at {2 * at + 2}s delay {link} {delay}\n"
    expected += "  {2 * at + 2}.000s  * delay {link} {delay}\n"
  }

  expected += " 30.000s  The run ends.\n"
  expected += "            Ann, Bo, Cy and Dee: playing in session 1, hosted by Ann.\n"
  expect told("{lines}rehost {margin}\nrun 30s\n") == expected
}

test "when somebody leaves, the host is chosen and told whatever the margin" {
  story =
    told("players Ann Bo Cy Dee\nrehost 1s\ndelay Ann - Bo 40ms\nat 10s cut Cy - Dee\nrun 30s\n")
  expect story == """
      0.000s  Session 1: Ann, Bo, Cy and Dee. Host: Ann.
      0.000s  * delay Ann - Bo 40ms
     10.000s  * cut Cy - Dee
     12.989s  Cy opens ballot Cy-1 for session 2.
     13.189s  Cy proposes session 2, without Dee.
     13.247s  Session 2 is ratified: Dee counts 3 of 4 votes in ballot Cy-1.
                Voted: Ann, Cy and Dee.
                Staying: Ann, Bo and Cy.
                Host: Cy, whose worst round trip is 40ms. Ann's is 80ms.
                Dee leaves: Dee has no link with Cy.
                  A group with Dee is just as large, but the tie goes to Cy, who joined earlier.
     13.247s  Dee finds out by counting the votes, and leaves.
     30.000s  The run ends.
                Ann, Bo and Cy: playing in session 2, hosted by Cy.
                Dee: left.

    """
}

// The guests join one at a time, last first, so that standing differs from the scenario's order.
test "each move matches the real delays, and comes 3s to 5s after they change" (
  seed: u32,
  consoles: Players,
) {
  var rng = random.new(seed), links = Wiring.new(consoles - 2, 2)
  everyone = links.everyone()
  members = everyone[..consoles - 2] + [consoles - 1, consoles - 2]
  joins = "join {names[consoles - 1]}\nat 6s join *\n"
  margin = [1ms, 15ms, 55ms, 70ms][rng.below(4)]
  var host = 0, expected = List<Handover>()
  for changed in [13s, 19s, 25s] {
    links.set_delays(changed, [5ms, 20ms, 35ms, 90ms], edit rng)
    next = links.next_host(host, members, margin)
    if next != host {
      expected.push(Handover {
        time: changed + 3s,
        news: handover_line(host, next),
        reason: links.host_line(members),
      })
    }

    host = next
  }

  moved = handovers(told("{links.script}{joins}rehost {margin}\nrun 34s", seed))
  expect moved.size == expected.size
  for at, earliest in expected {
    expect earliest.time <= moved[at].time <= earliest.time + 2s
    expect moved[at].news == earliest.news and moved[at].reason == earliest.reason
  }
}

test "steady delays move hosting once at most, on slow and lossy links with rival ballots" (
  seed: u32,
  players: Players,
) {
  var rng = random.new(seed), links = Wiring.new(players)
  slowest_ms = [100, 1000, 2800][rng.below(3)]
  links.set_delays(0s, List.filled_by(6, _ => rng.below(slowest_ms) * 1ms), edit rng)
  margin = rng.between(1, slowest_ms / 4) * 1ms
  noise = "loss * - * {rng.below(15)}%\nat {rng.below(12_000)}ms propose *\n"
  story = told("{links.script}{noise}rehost {margin}\nrun 90s", seed)
  next = links.next_host(0, links.everyone(), margin)
  expected: List<(Text, Text)> = [(handover_line(0, next), links.host_line(links.everyone()))]
  expect handovers(story).map(move => (move.news, move.reason))
    == if next == 0 { [] } else { expected }
  expect not story.contains("leaves")
}

test "the 3s start again with each new host" {
  story = told(
    "players A B C D\nrehost 100ms\nat 2s delay A - B 200ms\nat 5600ms delay B - C 200ms\nrun 20s",
    each(1..6),
  )
  [first, second] = handovers(story) else panic("there are two moves")
  expect first.news == "C takes over as host from A."
    and second.news == "D takes over as host from C."
  expect second.time >= first.time + 3s
}

// Some of these times fall within the vote, so the new host looks slow from its first moment.
test "a host that turns slow as it takes over gets its own 3s" {
  lines = "players A B C D\nrehost 100ms\ndelay * - * 100ms\nat 2s delay A - B 200ms\n"
  moved = handovers(told("{lines}at {each(54..58) * 100}ms delay B - C 200ms\nrun 20s"))
  expect moved.size == 2 and moved[1].time >= moved[0].time + 3s
}

// B proposes to remove C, but has been outbid, and the link heals before anybody else votes.
const dropped_removal = "players A B C\ndelay C - A 60ms\nat 2s cut B - C\nat 5100ms heal B - C\n"

test "a removal that was dropped isn't carried out when another link breaks" {
  story = told("{dropped_removal}at 60s cut A - B\nrun 90s")
  expect explanations(story).map(lines => lines[0]) == ["Staying: A and C."]
  expect story.contains("  A and C: playing in session 2, hosted by A.\n")
}

test "a removal that was dropped isn't carried out when the host turns slow" {
  story = told("{dropped_removal}rehost 100ms\nat 60s delay A - C 200ms\nrun 90s")
  expect story.ends_with("  A, B and C: playing in session 2, hosted by B.\n")
  [move] = handovers(story) else panic("there's one move")
  expect 63s <= move.time <= 65s and move.news == "B takes over as host from A."
  expect move.reason == "Host: B, whose worst round trip is 40ms. A's is 400ms."
}

test "a change of host that was dropped isn't carried out" {
  lines = "players A B C\nhost B\nrehost 100ms\nat 2s delay A - B 80ms\nat 5.4s delay A - B 20ms\n"
  slowed = told("{lines}at 60s delay B - C 200ms\nrun 70s")
  expect handovers(slowed).map(move => move.news) == ["A takes over as host from B."]
  cut_off = told("{lines}at 60s cut C - *\nrun 70s")
  expect handovers(cut_off) == []
  expect cut_off.contains("  A and B: playing in session 2, hosted by A.\n")
}

test "an admission that was dropped isn't carried out" {
  lines = "players A B C\nguests D E F\nrehost 100ms\ndelay B - C 60ms\nat 1s join *\n"
  story = told("{lines}at 5.5s cut D,E,F - *\nat 60s delay A - B 200ms\nrun 90s", 67)
  expect not story.contains("Joining")
  expect story.contains("  A, B and C: playing in session 2, hosted by C.\n")
}

test "dropping a plan adds nothing to the story" {
  expect told("{dropped_removal}run 90s") == """
      0.000s  Session 1: A, B and C. Host: A.
      0.000s  * delay C - A 60ms
      2.000s  * cut B - C
      5.081s  B opens ballot B-1 for session 2.
      5.089s  C opens ballot C-1 for session 2.
      5.100s  * heal B - C
      5.181s  B proposes session 2, without C.
     90.000s  The run ends.
                A, B and C: playing in session 1, hosted by A.

    """
}

test "a plan that was ratified out of earshot is finished, though its link has healed" {
  story = told(
    "players A B C\nat 2s cut B - C\nat 5.19s cut A - *\nat 6s propose B\nat 7s heal B - C\nrun 20s"
  )
  expect story == """
      0.000s  Session 1: A, B and C. Host: A.
      2.000s  * cut B - C
      5.081s  B opens ballot B-1 for session 2.
      5.089s  C opens ballot C-1 for session 2.
      5.189s  C proposes session 2, without C.
      5.190s  * cut A - *
      5.209s  Session 2 is ratified: A counts 2 of 3 votes in ballot C-1.
                Voted: A and C.
                Staying: A and B.
                Host: A, whose worst round trip is 40ms. B's is the same, but A joined first.
                C leaves: C has no link with B.
                  A group with C is just as large, but the tie goes to B, who joined earlier.
      6.000s  * propose B
      6.000s  B opens ballot B-2 for session 2.
      7.000s  * heal B - C
      9.381s  B takes over C-1's plan for session 2, without C.
      9.401s  C finds out by counting the votes, and leaves.
     20.000s  The run ends.
                A and B: stuck in session 2, hearing from no majority.
                C: left.

    """
}

test "a spike of 2s on lossy links doesn't move hosting, though a slow spell left a ballot open" {
  lines = """
    players A B C
    rehost 50ms
    delay * - * 300ms
    loss * - * 20%
    at 2s delay A - B 350ms
    at 4.7s delay A - B 300ms
    at 30s delay A - B 350ms
    at 32s delay A - B 300ms
    run 40s
    """

  expect told(lines, 12).ends_with("  A, B and C: playing in session 1, hosted by A.\n")
}

test "on quick links that lose nothing, an earlier ballot replaces a slow host" {
  story = told("players A B C\nrehost 100ms\npropose B\nat 5s delay A - B 200ms\nrun 10s")
  expect story.contains("B proposes session 2, to make C the host.") and not story.contains("B-2")
}

test "a run that ends before the links have connected leaves everyone playing" {
  expect told("players A B C\nrun 50ms\n") == """
      0.000s  Session 1: A, B and C. Host: A.
      0.050s  The run ends.
                A, B and C: playing in session 1, hosted by A.

    """
}

test "a cut only shows in the ending after 1s" {
  expect told("players A B C\nguests D\nhost B\ncut A - *\nrun 999ms\n") == """
      0.000s  Session 1: A, B and C. Host: B.
      0.000s  * cut A - *
      0.999s  The run ends.
                A, B and C: playing in session 1, hosted by B.
                D: never asked to join.

    """
  expect told("players A B C\nguests D\nhost B\ncut A - *\nrun 1s\n") == """
      0.000s  Session 1: A, B and C. Host: B.
      0.000s  * cut A - *
      1.000s  The run ends.
                A: stuck in session 1, hearing from no majority.
                B and C: in session 1, with broken links and no decision yet.
                D: never asked to join.

    """
}

test "every player ends any run of under 1s as playing in session 1" (
  seed: u32,
  consoles: Players,
) {
  var rng = random.new(seed)
  players = rng.between(1, consoles)
  var links = Wiring.new(players, consoles - players)
  links.set_delays(0s, [0ms, 20ms, 300ms, 2800ms], edit rng)
  if rng.chance(0.5) { links.break_links(0s, edit rng) }
  story = told("{links.script}join *\npropose A\nrun {rng.between(1, 999)}ms", seed)
  founders = staying_line(links.everyone()[..players]).trim_prefix("Staying: ").trim_suffix(".")
  expect story.contains("  {founders}: playing in session 1, hosted by A.\n")
}

test "the vote after a dropped plan is told in full, and takes nothing over" {
  story = told("{dropped_removal}at 60s cut A - B\nrun 90s\n")
  expect story == """
      0.000s  Session 1: A, B and C. Host: A.
      0.000s  * delay C - A 60ms
      2.000s  * cut B - C
      5.081s  B opens ballot B-1 for session 2.
      5.089s  C opens ballot C-1 for session 2.
      5.100s  * heal B - C
      5.181s  B proposes session 2, without C.
     60.000s  * cut A - B
     62.981s  B opens ballot B-2 for session 2.
     63.027s  A opens ballot A-2 for session 2.
     63.181s  B proposes session 2, without B.
     63.201s  Session 2 is ratified: C counts 2 of 3 votes in ballot B-2.
                Voted: B and C.
                Staying: A and C.
                Host: A, whose worst round trip is 120ms. C's is the same, but A joined first.
                B leaves: B has no link with A.
                  A group with B is just as large, but the tie goes to A, who joined earlier.
     63.309s  B finds out from C, and leaves.
     90.000s  The run ends.
                A and C: playing in session 2, hosted by A.
                B: left.

    """
}

test "on lossy links, an earlier ballot gives way to a new one to replace a slow host" {
  story = told(
    "players A B C\nrehost 100ms\nloss * - * 20%\npropose B\nat 5s delay A - B 200ms\nrun 15s\n"
  )
  expect story == """
      0.000s  Session 1: A, B and C. Host: A.
      0.000s  * loss * - * 20%
      0.000s  * propose B
      0.000s  B opens ballot B-1 for session 2.
      5.000s  * delay A - B 200ms
      8.281s  B opens ballot B-2 for session 2.
      8.327s  A opens ballot A-2 for session 2.
      8.581s  B proposes session 2, to make C the host.
      8.601s  Session 2 is ratified: C counts 2 of 3 votes in ballot B-2.
                Voted: B and C.
      8.601s  C takes over as host from A.
                Host: C, whose worst round trip is 40ms. A's is 400ms.
     15.000s  The run ends.
                A, B and C: playing in session 2, hosted by C.

    """
}
