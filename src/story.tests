import random
import ./wiring { Wiring, staying_line }

// Each NAME.txt in scenarios/ has its story in NAME.out.
const samples = embed "../scenarios/"

fn sample(name: Str) -> Text {
  (_, bytes) = samples.first_where(((file, _)) => file == name) else panic("there's no {name}")
  bytes.utf8_lossy()
}

fn told(text: Str, seed: Int = 1) -> Text {
  script = scenario.parse(text)
  tell(script, simulation.simulate(script, seed))
}

test "the sample scenarios" {
  name = each("studio", "rivals", "takeover", "split")
  expect told(sample("{name}.txt")) == sample("{name}.out")
}

test "the ending says who is still deciding" {
  expect told("players Ann Bo Cy\ncut Bo - Cy\nrun 1s")
    .ends_with("Ann, Bo and Cy: in session 1, with broken links and no decision yet.\n")
}

test "the ending says who hasn't heard the news" {
  expect told("players Ann Bo Cy\ncut * > Ann\nrun 5s")
    .contains("Ann: stuck in session 1, hearing from no majority, and unaware of being removed.\n")
}

test "the ending says which way a majority is missing" {
  story = told("players Ann Bo\ncut Ann > Bo\nrun 5s")
  expect story.contains("Ann: stuck in session 1, heard by no majority.\n")
  expect story.contains("Bo: stuck in session 1, hearing from no majority.\n")
}

test "the ending says who has stayed without knowing it" {
  expect told(sample("takeover.txt").replace("run 15s", "run 11s"))
    .contains("Ann: stuck in session 1, hearing from no majority, and unaware of session 2.\n")
}

test "a player leaves once, however many later sessions they hear of" {
  story = told("players Ann Bo Cy Dee\ncut Cy - Dee\nat 5s cut Bo - Cy\nrun 10s")
  expect story.contains("Session 3 is ratified")
  expect story.count("Dee finds out") == 1 and story.count("Cy finds out") == 1
}

// No run does this, so two runs that went different ways are spliced together.
test "a second, different ratification of one session would be shown" {
  script = scenario.parse("players Ann Bo Cy\ncut Bo - Cy\nrun 5s")
  first = simulation.simulate(script, 1)
  second = simulation.simulate(scenario.parse("players Ann Bo Cy\ncut Ann - Bo\nrun 5s"), 1)
  spliced = tell(script, Outcome { ..first, timeline: first.timeline + second.timeline })
  expect spliced.contains("Session 2 is ratified AGAIN, differently")
  expect explanations(spliced).map(lines => lines[0]).first_items(2)
    == ["Staying: Ann and Bo.", "Staying: Ann and Cy."]
}

// Returns the lines that explain each ratified session: those that are indented below its voters.
fn explanations(story: Str) -> List<List<Text>> {
  var blocks = List<List<Text>>(), is_inside = false
  for line in story.lines() {
    if line.trim().starts_with("Voted: ") {
      blocks.push([])
      is_inside = true
    } else if is_inside and line.starts_with(" ".repeat(12)) {
      blocks[blocks.size - 1].push(line.trim())
    } else {
      is_inside = false
    }
  }

  blocks
}

type Players = Int where 3 <= it <= 8

test "the printed rosters, hosts and reasons match the real links, through two failures" (
  seed: u32,
  players: Players,
) {
  var rng = random.new(seed), links = Wiring.new(players)
  var members = links.everyone(), expected = List<List<Text>>()
  for time in [1s, 9s] {
    // The delays change as well, so old measurements would pick the wrong host. With few of them,
    // there are ties.
    links.set_delays(time, [5ms, 20ms, 35ms, 90ms], edit rng)
    links.break_links(time, edit rng)
    proposer = links.proposer(members) else continue
    groups = links.groups(proposer, members)
    staying = groups[0]
    if staying == members { continue }
    leavers = members.filter(player => not staying.has(player))
    reasons = leavers.flat_map(leaver => links.departure_lines(leaver, groups))
    expected.push([staying_line(staying), links.host_line(staying)] + reasons)

    // A group that can't hear the vote never learns that it has been chosen.
    if not links.reaches(proposer, staying[0], members) { break }
    members = staying
  }

  expect explanations(told("{links.script}run 17s", seed)) == expected
}

// Who stays depends on the timing here, but a round trip doesn't.
test "the printed host is the best by the real delays, on slow and lossy links too" (
  seed: u32,
  players: Players,
) {
  var rng = random.new(seed), links = Wiring.new(players)
  links.set_delays(0s, List.filled_by(6, _ => rng.below(1500) * 1ms), edit rng)
  links.break_links(rng.below(6000) * 1ms, edit rng)
  printed = explanations(told("{links.script}loss * - * {rng.below(40)}%\nrun 30s", seed))
  for lines in printed {
    expect lines[1] == links.host_line(links.staying_in(lines[0]))
  }
}
