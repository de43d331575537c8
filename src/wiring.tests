// A scenario's real links, and what the story should say of them. It's a model for tests, so it
// shares nothing with the consoles, the reports or the wording. A list of members is in order of
// standing, with the longest-standing first.
import random

pub const names = ["A", "B", "C", "D", "E", "F", "G", "H"]

// How many consoles a drawn scenario has.
pub type Players = Int where 3 <= it <= 8

// One link or all of one player's, in one direction or both. It prints as a scenario spells it, and
// an end that's none stands for everyone.
pub data Span { from: Int?, to: Int?, is_both_ways: Bool }

pub Span is Shown {
  fn text(self) -> Text {
    "{end_name(@from)} {if @is_both_ways { "-" } else { ">" }} {end_name(@to)}"
  }
}

fn end_name(end: Int?) -> Str {
  if end is some(player) { names[player] } else { "*" }
}

fn Span.has(self, sender: Int, receiver: Int) -> Bool {
  @leads(sender, receiver) or (@is_both_ways and @leads(receiver, sender))
}

fn Span.leads(self, sender: Int, receiver: Int) -> Bool {
  (@from is none or @from == sender) and (@to is none or @to == receiver)
}

pub fn random_links(edit rng: random.Rng, players: Int) -> Span {
  near = rng.below(players)
  far: Int? = if rng.below(4) == 0 { none } else { (near + rng.between(1, players - 1)) % players }
  is_both_ways = rng.chance(0.7)
  if rng.chance(0.5) {
    Span { from: near, to: far, is_both_ways }
  } else {
    Span { from: far, to: near, is_both_ways }
  }
}

// `script` is the scenario that gives the links this state.
pub type Wiring {
  pub readonly script: Text,
  players: Int,
  cuts: Set<(Int, Int)> = Set(),
  delays: [[Duration; 8]; 8] = [[20ms; 8]; 8],  // By sender, and then by receiver.
}

pub fn Wiring.new(players: Int, guests: Int = 0) -> Wiring {
  var script = "players {names[..players].join(" ")}\n"
  if guests > 0 {
    script += "guests {names[players..players + guests].join(" ")}\n"
  }

  Wiring { script, players: players + guests }
}

pub fn Wiring.everyone(self) -> List<Int> { List.filled_by(@players, player => player) }

// Gives each direction of each link one of these delays.
pub fn Wiring.set_delays(edit self, time: Duration, choices: [Duration], edit rng: random.Rng) {
  for from in 0..@players {
    for to in 0..@players {
      if from == to { continue }
      @delays[from][to] = choices[rng.below(choices.size)]
      @script += "at {time} delay {names[from]} > {names[to]} {@delays[from][to]}\n"
    }
  }
}

// Cuts a few links, or all of those between two sides, in one direction or both.
pub fn Wiring.break_links(edit self, time: Duration, edit rng: random.Rng) {
  for _ in 0..rng.between(1, 4) {
    everyone = @everyone()
    from = rng.sample(everyone, rng.between(1, 2))
    others = everyone.filter(player => not from.has(player))
    to = if rng.chance(0.2) { others } else { rng.sample(others, 1) }
    way = rng.below(3)
    if way != 0 { @cut(time, from, to) }
    if way != 1 { @cut(time, to, from) }
  }
}

// Cuts the packets from a bare majority to the rest, apart from at most one link's. The majority is
// left with patchy links, though one of them still connects with all the others.
pub fn Wiring.deafen_minority(edit self, time: Duration, edit rng: random.Rng) {
  var order = @everyone()
  rng.shuffle(edit order)
  (majority, minority) = (order[..@players / 2 + 1], order[@players / 2 + 1..])
  spared = if rng.chance(0.3) { rng.choice(majority) } else { none }
  for at, player in majority {
    @cut(time, [player], if player == spared { minority[1..] } else { minority })
    if at > 0 {
      @cut(time, [player], majority[1..at].filter(_ => rng.chance(0.7)))
    }
  }
}

// Cuts a few directions of the links that have an end outside `members`.
pub fn Wiring.break_outside(edit self, time: Duration, members: [Int], edit rng: random.Rng) {
  for from in @everyone() {
    @cut(
      time,
      [from],
      @everyone().filter(
        to => to != from and not (members.has(from) and members.has(to)) and rng.chance(0.08)
      ),
    )
  }
}

pub fn Wiring.heal(edit self, time: Duration) {
  @cuts = Set()
  @script += "at {time} heal * - *\n"
}

// Cuts or heals these links. Where one undoes another, call this in order of time.
pub fn Wiring.set_cut(edit self, time: Duration, links: Span, is_cut: Bool) {
  for from in 0..@players {
    for to in 0..@players {
      if from == to or not links.has(from, to) { continue }
      if is_cut { @cuts.add((from, to)) } else { @cuts.swap_remove((from, to)) }
    }
  }

  @script += "at {time} {if is_cut { "cut" } else { "heal" }} {links}\n"
}

fn Wiring.cut(edit self, time: Duration, senders: [Int], receivers: [Int]) {
  for from in senders {
    for to in receivers {
      @cuts.add((from, to))
      @script += "at {time} cut {names[from]} > {names[to]}\n"
    }
  }
}

fn Wiring.hears(self, listener: Int, speaker: Int) -> Bool { not @cuts.has((speaker, listener)) }

// Returns those whose messages get to `listener`, by any route among `members`.
fn Wiring.heard_by(self, listener: Int, members: [Int]) -> List<Int> {
  var heard: List<Int> = [listener]
  for _ in members {
    heard = members.filter(speaker => heard.any(relay => @hears(relay, speaker)))
  }

  heard
}

// Whether messages get from `speaker` to `listener`, by any route among `members`.
fn Wiring.reaches(self, speaker: Int, listener: Int, members: [Int]) -> Bool {
  @heard_by(listener, members).has(speaker)
}

// Returns a member who can pass messages to and from a majority.
pub fn Wiring.proposer(self, members: [Int]) -> Int? {
  for member in members {
    in_touch = @heard_by(member, members).count(peer => @reaches(member, peer, members))
    if 2 * in_touch > members.size { return member }
  }

  none
}

// Returns each fully connected group that `proposer` can know of and reach, with the best first.
pub fn Wiring.groups(self, proposer: Int, members: [Int]) -> List<List<Int>> {
  @groups_within(@heard_by(proposer, members).filter(player => @reaches(proposer, player, members)))
}

// Returns those who join `staying`, if everyone outside `members` has long been asking.
pub fn Wiring.joiners(self, staying: [Int], members: [Int]) -> List<Int> {
  ready = @everyone().filter(asker => not members.has(asker) and @connects(asker, staying))
  @groups_within(ready)[0]
}

// Whether every pair of `members` connects, or they have no majority left to change that.
pub fn Wiring.is_at_rest(self, members: [Int]) -> Bool {
  members.all(member => @connects(member, members)) or @proposer(members) is none
}

fn Wiring.connects(self, player: Int, peers: [Int]) -> Bool {
  peers.all(peer => @hears(peer, player) and @hears(player, peer))
}

fn Wiring.groups_within(self, pool: [Int]) -> List<List<Int>> {
  var groups: List<List<Int>> = [[]]
  for player in pool {
    for known in copy groups {
      if @connects(player, known) { groups.push(known + [player]) }
    }
  }

  groups.sorted_by(players => (-players.size, pool.map(player => not players.has(player))))
}

pub fn staying_line(staying: [Int]) -> Text { "Staying: {listed(staying, "and")}." }
pub fn joining_line(joining: [Int]) -> Text { "Joining: {listed(joining, "and")}." }

pub fn handover_line(from: Int, to: Int) -> Text {
  "{names[to]} takes over as host from {names[from]}."
}

// Returns the players in a line that `staying_line` could have written.
pub fn Wiring.staying_in(self, line: Str) -> List<Int> {
  @everyone().filter(player => line.contains(" {names[player]}"))
}

pub fn Wiring.host_line(self, group: [Int]) -> Text {
  ranking =
    group.map(player => (@worst_round_trip(player, group), player)).sorted_by(((worst, _)) => worst)
  (best, host) = ranking[0]
  (next_best, runner_up) = ranking.get(1) else return "Host: {names[host]}, who is alone."
  start = "Host: {names[host]}, whose worst round trip is {best}. {names[runner_up]}'s is"
  if next_best > best { return "{start} {next_best}." }
  "{start} the same, but {names[host]} joined first."
}

// Returns who hosts `group` once its delays have been steady for a while.
pub fn Wiring.next_host(self, host: Int, group: [Int], margin: Duration) -> Int {
  best = group.min_by(player => @worst_round_trip(player, group)) else panic("it has a host")
  gain = @worst_round_trip(host, group) - @worst_round_trip(best, group)
  if gain >= margin { best } else { host }
}

fn Wiring.worst_round_trip(self, player: Int, group: [Int]) -> Duration {
  peers = group.filter(peer => peer != player)
  peers.map(peer => @delays[player][peer] + @delays[peer][player]).max() else 0s
}

pub fn Wiring.departure_lines(
  self,
  leaver: Int,
  proposer: Int,
  members: [Int],
  has_joiners: Bool = false,
) -> List<Text> {
  groups = @groups(proposer, members)
  (name, staying) = (names[leaver], groups[0])
  if not @reaches(leaver, proposer, members) {
    return ["{name} leaves: the proposer had no recent link report from {name}."]
  }

  var faults = List<Text>()
  for (fault, hears, is_heard) in [
    ("has no link with", false, false),
    ("can't hear", false, true),
    ("isn't heard by", true, false),
  ] {
    peers =
      staying.filter(peer => (@hears(leaver, peer), @hears(peer, leaver)) == (hears, is_heard))
    if peers.size > 0 { faults.push("{name} {fault} {listed(peers, "or")}") }
  }

  first_line = "{name} leaves: {faults.join("; ")}."
  if not @reaches(proposer, leaver, members) {
    return [first_line, "{name} can't hear the vote, by any route."]
  }

  rival = groups.first_where(players => players.has(leaver)) else panic("it could stay alone")

  // The player who settles a tie is the longest-standing one who is in only one of the two groups.
  senior = members.first_where(player => staying.has(player) != rival.has(player))
    else panic("the leaver is in only one")

  comparison = if rival.size == staying.size {
    "A group with {name} is just as large, but the tie goes to {names[senior]}, who joined earlier."
  } else if has_joiners {
    "The largest group with {name} has {rival.size}, and {staying.size} stay."
  } else {
    "The largest group with {name} has {rival.size}, and this one has {staying.size}."
  }

  [first_line, comparison]
}

fn listed(players: [Int], conjunction: Str) -> Text {
  var text = ""
  for at, player in players.sorted() {
    if at > 0 {
      text += if at == players.size - 1 { " {conjunction} " } else { ", " }
    }

    text += names[player]
  }

  text
}
