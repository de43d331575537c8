// Reads a scenario: who is playing, and what happens to their links. README.md has the format.
import time
import ./group { Group, Player, max_players }
import ./hosting { Margin }
import ./network { Change, Delay, Links, Percent }

// Without a `run` line, the simulation goes on for this long after the last step.
const default_run_on = 30s

pub type Action = change(Change, Links) | propose(Group) | join(Group)

// `text` is the action as it was written.
pub data Step { time: Duration, action: Action, text: Text }

pub data Scenario {
  players: List<Text>,  // Session 1.
  guests: List<Text>,
  host: Player,
  margin: Margin?,    // Without one, the host only changes when somebody leaves or joins.
  steps: List<Step>,  // In order of time, and then in the order written.
  length: Duration,
}

// Returns every console's name, by player.
pub fn Scenario.names(self) -> List<Text> { @players + @guests }

pub fn Scenario.founders(self) -> Group { Group.matching(player => player < @players.size) }

pub data Mistake { line: Int, message: Text }

// A mistake whose line isn't known yet.
data Problem { message: Text }

type Draft {
  players: List<Text> = [],
  guests: List<Text> = [],
  host: Player? = none,
  margin: Margin? = none,
  steps: List<Step> = [],
  length: Duration? = none,
}

pub fn parse(text: Str) -> Scenario {
  // The players and the guests are just the names on their lines, as they're written.
  claim if succeeds {
    every line in text.lines() {
      is_true_to(result.players, "players", line) and is_true_to(result.guests, "guests", line)
    }
  }

  var draft = Draft {}
  for index, line in text.lines() {
    invariant every done in text.lines()[..index] { is_true_to(draft.players, "players", done) }
    invariant every done in text.lines()[..index] { is_true_to(draft.guests, "guests", done) }

    words = words_before_comment(line)
    if words.is_empty() { continue }
    draft.add_line(words) catch e { fail Mistake { line: index + 1, message: e.message } }
  }

  if draft.players.is_empty() {
    fail Mistake { line: 1, message: "there's no `players` line" }
  }

  steps = draft.steps.sorted_by(step => step.time)
  length = draft.length else ((steps.last()?.time else 0s) + default_run_on)
  Scenario {
    players: draft.players,
    guests: draft.guests,
    host: draft.host else 0,
    margin: draft.margin,
    steps,
    length,
  }
}

// A `#` only begins a comment at the start of a word, so a name such as Ann#12 is kept whole.
fn words_before_comment(line: Str) -> List<Str> {
  var words = line.words().list()
  if words.find_where(word => word.starts_with("#")) is some(comment) { words.truncate(comment) }
  words
}

fn Draft.add_line(edit self, words: [Str]) {
  claim if succeeds {
    is_set_by("players", words, old @players, @players)
      and is_set_by("guests", words, old @guests, @guests)
  }

  if words[0] == "players" { return @set_players(words[1..]) }
  if @players.is_empty() { reject("the `players` line has to come first") }
  if words[0] == "guests" { return @set_guests(words[1..]) }
  match words {
    ["host", name] => {
      if @host is not none { reject("there's already a `host` line") }
      if @guests.has(name) { reject("{name} is a guest, and can't host session 1") }
      @host = @player(name)
    }
    ["rehost", margin] => {
      if @margin is not none { reject("there's already a `rehost` line") }
      @margin = parse_margin(margin)
    }
    ["run", length] => {
      if @length is not none { reject("there's already a `run` line") }
      @length = parse_time(length)
      for step in @steps { @check_in_time(step) }
    }
    ["host", ..] => reject("expected `host NAME`")
    ["rehost", ..] => reject("expected `rehost TIME`")
    ["run", ..] => reject("expected `run TIME`")
    ["at", when, _, ..] => @add_step(parse_time(when), words[2..])
    ["at", ..] => reject("expected a time and an action after `at`")
    else => @add_step(0s, words)
  }
}

fn Draft.check_in_time(self, step: Step) {
  if @length is some(length) and step.time > length {
    reject("the run ends before `{step.text}` happens")
  }
}

fn Draft.set_players(edit self, names: [Str]) {
  if not @players.is_empty() { reject("there's already a `players` line") }
  if not (1 <= names.size <= max_players) { reject("a session has 1 to {max_players} players") }
  for name in names {
    @check_new_name(name)
    @players.push(name)
  }
}

fn Draft.set_guests(edit self, names: [Str]) {
  if not @guests.is_empty() { reject("there's already a `guests` line") }
  if self != Draft { players: @players } {
    reject("the `guests` line has to come straight after `players`")
  }

  if names.is_empty() { reject("expected `guests A` or `guests A B`") }
  if @players.size + names.size > max_players {
    reject("there can be at most {max_players} players and guests in all")
  }

  for name in names {
    @check_new_name(name)
    @guests.push(name)
  }
}

fn Draft.check_new_name(self, name: Str) {
  if name is "*" | "-" | ">" or name.has(',') or name.char_list().any(c => c.is_unsafe_to_print()) {
    reject("`{name}` can't be a name")
  }

  if @players.has(name) or @guests.has(name) { reject("two players are named {name}") }
}

fn Draft.add_step(edit self, when: Duration, words: [Str]) {
  action: Action = match words {
    ["cut", from, way, to] => :change(:cut, @links(from, way, to))
    ["heal", from, way, to] => :change(:heal, @links(from, way, to))
    ["delay", from, way, to, delay] => :change(:delay(parse_time(delay)), @links(from, way, to))
    ["jitter", from, way, to, most] => :change(:jitter(parse_time(most)), @links(from, way, to))
    ["loss", from, way, to, loss] => :change(:loss(parse_percent(loss)), @links(from, way, to))
    ["propose", proposers] => :propose(@group(proposers))
    ["join", askers] => :join(@group(askers))
    ["cut" | "heal", ..] => reject("expected `{words[0]} A - B`")
    ["delay" | "jitter", ..] => reject("expected `{words[0]} A - B TIME`")
    ["loss", ..] => reject("expected `loss A - B PERCENT`")
    ["propose", ..] => reject("expected `propose A` or `propose A,B`")
    ["join", ..] => reject("expected `join A` or `join A,B`")
    else => reject("`{words[0]}` isn't cut, heal, delay, jitter, loss, propose or join")
  }

  step = Step { time: when, action, text: words.join(" ") }
  @check_in_time(step)
  @steps.push(step)
}

fn Draft.links(self, from: Str, way: Str, to: Str) -> Links {
  if way is not "-" | ">" {
    reject("expected `-` or `>` between the two ends, and not `{way}`")
  }

  links = Links { from: @group(from), to: @group(to), both_ways: way == "-" }
  if links.from == links.to and links.from.size() == 1 { reject("a link needs two players") }
  links
}

fn Draft.group(self, word: Str) -> Group {
  if word == "*" {
    return Group.matching(player => player < @players.size + @guests.size)
  }

  players = word.split(',').map(name => @player(name))
  Group.matching(player => players.has(player))
}

fn Draft.player(self, name: Str) -> Player {
  (@players + @guests).find_where(known => known == name) else reject("no player is named `{name}`")
}

fn parse_time(word: Str) -> Delay {
  if time.parse_duration(word) is some(length)
      and length >= 0s
      and length == length.round_down(1ms) {
    return length
  }

  reject("expected a time in whole milliseconds, such as 250ms or 1.5s, and not `{word}`")
}

fn parse_margin(word: Str) -> Margin {
  Margin.of(parse_time(word)) else reject("the margin has to be more than zero")
}

fn parse_percent(word: Str) -> Percent {
  if word.strip_suffix("%")?.to_int() is some(number) and Percent.of(number) is some(percent) {
    return percent
  }

  reject("expected a whole percentage from 0% to 100%, and not `{word}`")
}

fn reject(take message: Text) -> never { fail Problem { message } }

// A line that begins with `keyword` gives the names, once. Any other line leaves them alone.
spec fn is_set_by(keyword: Str, words: [Str], before: [Text], names: [Text]) -> Bool {
  if words.size > 0 and words[0] == keyword {
    before.size == 0
      and 0 < names.size
      and names.size == words.size - 1
      and every at, name in names { name == words[at + 1] }
  } else {
    names == before
  }
}

// If the line begins with `keyword`, `names` are its other words, up to any comment.
spec fn is_true_to(names: [Text], keyword: Str, line: Str) -> Bool {
  words = line.words().list()
  if words.size > 0 and words[0] == keyword {
    0 < names.size < words.size
      and every at, name in names { name == words[at + 1] and not name.starts_with("#") }
      and (names.size + 1 == words.size or words[names.size + 1].starts_with("#"))
  }
}
