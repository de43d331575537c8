// What the tests of whole runs share. `play` shows what the consoles did, and `told` shows what the
// command prints.
import random
import time as times
import ../group { Group }
import ../node { Event, Node }
import ../plan { Plan }
import ../scenario
import ../simulation { Entry, simulate }
import ../story { tell }
import ../wiring { names }

pub data Run { timeline: List<Entry>, nodes: List<Node> }

pub fn play_script(text: Str, seed: Int) -> Run {
  outcome = simulate(scenario.parse(text), seed)
  Run { timeline: outcome.timeline, nodes: outcome.nodes }
}

// Adds the `players` line.
pub fn play(lines: Str, seed: Int = 1, players: Int = 8) -> Run {
  play_script("players {names[..players].join(" ")}\n{lines}", seed)
}

// Returns the longest history, after checking that every console's agrees with it.
pub fn Run.plans(self) -> List<Plan> {
  histories = @nodes.map(console => console.membership.history.map(won => won.vote.plan))
  longest = histories.max_by(history => history.size) else panic("a scenario has a player")
  for history in histories { expect history == longest[..history.size] }
  longest
}

pub fn Run.rosters(self) -> List<Group> { @plans().map(ratified => ratified.members) }

pub fn Run.events(self) -> List<Event> {
  @timeline.filter_map(entry => if entry.what is :event(_, event) { event } else { none })
}

pub fn told(text: Str, seed: Int = 1) -> Text {
  script = scenario.parse(text)
  tell(script, simulate(script, seed))
}

// Returns the lines that explain each ratified session: those that are indented below its voters.
pub fn explanations(story: Str) -> List<List<Text>> {
  var blocks = List<List<Text>>(), is_inside = false
  for line in story.lines() {
    if line.trim().starts_with("Voted: ") {
      blocks.push([])
      is_inside = true
    } else if is_inside and line.starts_with(" ".repeat(12)) {
      blocks[blocks.size - 1].push(line.trim())
    } else {
      is_inside = false
    }
  }

  blocks
}

// A change of host as the story tells it. `reason` is the line under the news.
pub data Handover { time: Duration, news: Text, reason: Text }

pub fn handovers(story: Str) -> List<Handover> {
  var found = List<Handover>()
  lines = story.lines()
  for at, line in lines {
    if not line.contains("takes over as host") { continue }
    (stamp, some(news)) = line.trim().cut(' ') else panic("a move has a time")
    time = times.parse_duration(stamp) else panic("{stamp} isn't a time")
    found.push(Handover { time, news: news.trim(), reason: lines[at + 1].trim() })
  }

  found
}

// Gives each direction of each link its own delay of at most `slowest_ms`, with any jitter
// included.
pub fn uneven_links(edit rng: random.Rng, players: Int, slowest_ms: Int, has_jitter: Bool) -> Text {
  var lines = ""
  for from in names[..players] {
    for to in names[..players] {
      if from == to { continue }
      most = [20, slowest_ms, rng.between(0, slowest_ms)][rng.below(3)]
      jitter = if has_jitter and rng.chance(0.3) { rng.between(0, most) } else { 0 }
      lines += "delay {from} > {to} {most - jitter}ms\njitter {from} > {to} {jitter}ms\n"
    }
  }

  lines
}
