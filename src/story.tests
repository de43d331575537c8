import random
import ./runs/harness { explanations, told }
import ./wiring { Players, Wiring, staying_line }

// Each NAME.txt in scenarios/ has its story in NAME.out.
const samples = embed "../scenarios/"

fn sample(name: Str) -> Text {
  (_, bytes) = samples.first_where(((file, _)) => file == name) else panic("there's no {name}")
  bytes.utf8_lossy()
}

test "the sample scenarios" {
  name = each("studio", "rivals", "takeover", "split", "comeback", "rehost")
  expect told(sample("{name}.txt")) == sample("{name}.out")
}

const readme: [u8] = embed "../README.md"

test "the README's example runs as shown" {
  text = "players Ann Bo Cy Dee\nat 2s cut Cy - Dee\nrun 10s\n"
  expect readme.contains("<<'END'\n{text}END\n") and readme.contains("```text\n{told(text)}```")
}

test "the ending says who is still deciding" {
  expect told("players Ann Bo Cy\ncut Bo - Cy\nrun 1s")
    .ends_with("Ann, Bo and Cy: in session 1, with broken links and no decision yet.\n")
}

test "the ending says who hasn't heard the news" {
  expect told("players Ann Bo Cy\ncut * > Ann\nrun 5s")
    .contains("Ann: stuck in session 1, hearing from no majority, and unaware of being removed.\n")
}

test "the ending says which way a majority is missing" {
  story = told("players Ann Bo\ncut Ann > Bo\nrun 5s")
  expect story.contains("Ann: stuck in session 1, heard by no majority.\n")
  expect story.contains("Bo: stuck in session 1, hearing from no majority.\n")
}

test "the ending says who has stayed without knowing it" {
  expect told(sample("takeover.txt").replace("run 15s", "run 11s"))
    .contains("Ann: stuck in session 1, hearing from no majority, and unaware of session 2.\n")
}

test "two gamertags that differ after the # are two players" {
  story = told("players Ann#12 Ann#34 Bo\nhost Ann#34\nat 2s cut Ann#12 - Ann#34\nrun 10s\n")
  expect story == """
      0.000s  Session 1: Ann#12, Ann#34 and Bo. Host: Ann#34.
      2.000s  * cut Ann#12 - Ann#34
      4.981s  Ann#34 opens ballot Ann#34-1 for session 2.
      5.027s  Ann#12 opens ballot Ann#12-1 for session 2.
      5.181s  Ann#34 proposes session 2, without Ann#34.
      5.201s  Session 2 is ratified: Bo counts 2 of 3 votes in ballot Ann#34-1.
                Voted: Ann#34 and Bo.
                Staying: Ann#12 and Bo.
                Host: Ann#12, whose worst round trip is 40ms. Bo's is the same, but Ann#12 joined first.
                Ann#34 leaves: Ann#34 has no link with Ann#12.
                  A group with Ann#34 is just as large, but the tie goes to Ann#12, who joined earlier.
      5.309s  Ann#34 finds out from Bo, and leaves.
     10.000s  The run ends.
                Ann#12 and Bo: playing in session 2, hosted by Ann#12.
                Ann#34: left.

    """
}

test "a comment begins at the start of a line, or after white space" {
  story = told("#a quiet game\n  # of two\nplayers Ann#12 C# #Cy Dee\nrun 5s\t# short\n")
  expect story == """
      0.000s  Session 1: Ann#12 and C#. Host: Ann#12.
      5.000s  The run ends.
                Ann#12 and C#: playing in session 1, hosted by Ann#12.

    """
}

// No run does this, so two runs that went different ways are spliced together.
test "a second, different ratification of one session would be shown" {
  script = scenario.parse("players Ann Bo Cy\ncut Bo - Cy\nrun 5s")
  first = simulation.simulate(script, 1)
  second = simulation.simulate(scenario.parse("players Ann Bo Cy\ncut Ann - Bo\nrun 5s"), 1)
  spliced = tell(script, Outcome { ..first, timeline: first.timeline + second.timeline })
  expect spliced.contains("Session 2 is ratified AGAIN, differently")
  expect explanations(spliced).map(lines => lines[0]).first_items(2)
    == ["Staying: Ann and Bo.", "Staying: Ann and Cy."]
}

test "a run that ends before the links have connected leaves everyone playing" {
  expect told("players A B C\nrun 50ms\n") == """
      0.000s  Session 1: A, B and C. Host: A.
      0.050s  The run ends.
                A, B and C: playing in session 1, hosted by A.

    """
}

test "a cut only shows in the ending after 1s" {
  expect told("players A B C\nguests D\nhost B\ncut A - *\nrun 999ms\n") == """
      0.000s  Session 1: A, B and C. Host: B.
      0.000s  * cut A - *
      0.999s  The run ends.
                A, B and C: playing in session 1, hosted by B.
                D: never asked to join.

    """
  expect told("players A B C\nguests D\nhost B\ncut A - *\nrun 1s\n") == """
      0.000s  Session 1: A, B and C. Host: B.
      0.000s  * cut A - *
      1.000s  The run ends.
                A: stuck in session 1, hearing from no majority.
                B and C: in session 1, with broken links and no decision yet.
                D: never asked to join.

    """
}

test "every player ends any run of under 1s as playing in session 1" (
  seed: u32,
  consoles: Players,
) {
  var rng = random.new(seed)
  players = rng.between(1, consoles)
  var links = Wiring.new(players, consoles - players)
  links.set_delays(0s, [0ms, 20ms, 300ms, 2800ms], edit rng)
  if rng.chance(0.5) { links.break_links(0s, edit rng) }
  story = told("{links.script}join *\npropose A\nrun {rng.between(1, 999)}ms", seed)
  founders = staying_line(links.everyone()[..players]).trim_prefix("Staying: ").trim_suffix(".")
  expect story.contains("  {founders}: playing in session 1, hosted by A.\n")
}
