// Plays a scenario out. The consoles only affect each other through packets on the network.
import random
import ./agreement { Chronicle, have_same_plans, is_ratified }
import ./group { Group, Player }
import ./membership { Membership }
import ./monitor { probe_interval }
import ./network { Network }
import ./node { Event, Node, Packet }
import ./scenario { Scenario, Step }

pub type Happening = step(Text) | event(Player, Event)
pub data Entry { time: Duration, what: Happening }

// What happened, and each player's console at the end.
pub data Outcome { timeline: List<Entry>, nodes: List<Node>, chronicle: ProofOnly<Chronicle> }

type Simulation {
  nodes: List<Node>,
  next_ticks: List<Duration>,
  network: Network<Frozen<Packet>>,
  timeline: List<Entry> = [],
  chronicle: ProofOnly<Chronicle>,
}
  // The chronicle follows the real consoles, and every packet in flight came from one of them.
  claim @chronicle.is_sound() and follows(@chronicle, @nodes)
  claim every delivery in @network.deliveries() { @chronicle.has_said(delivery.packet.gossip) }
  claim is_borne_out(@timeline, @nodes)

// The seed decides when each console ticks, and which packets are lost or late.
pub fn simulate(scenario: Scenario, seed: Int) -> Outcome {
  // One session number never has two plans: not on two consoles, and not in two announcements.
  claim every a in result.nodes, b in result.nodes { have_same_plans(a.membership, b.membership) }
  claim every a in result.timeline, b in result.timeline {
    if a.what is :event(_, :ratified(session, won))
        and b.what is :event(_, :ratified(other, rival))
        and session == other {
      won.vote.plan == rival.vote.plan
    }
  }

  // Whoever announced a ratification still holds it, and a majority really voted for it.
  claim is_borne_out(result.timeline, result.nodes)
  claim every console in result.nodes {
    is_ratified(console.membership, scenario.founders(), result.chronicle.states)
  }

  var rng = random.stream(seed, 1)
  founders = scenario.founders()
  nodes = List.filled_by(
    scenario.names().size,
    player => Node.new(player, founders, scenario.host, scenario.margin),
  )
  var simulation = Simulation {
    nodes,
    next_ticks: nodes.map(_ => rng.below(probe_interval.ms()) * 1ms),
    network: Network.new(seed),
    chronicle: proof_only(Chronicle.start(founders, nodes.map(console => console.membership))),
  }

  for step in scenario.steps {
    invariant simulation.chronicle.founders == founders

    simulation.run_before(step.time)
    simulation.take_step(step)
  }

  simulation.run_before(scenario.length)
  proof agreement.sound_states_agree(simulation.chronicle)
  Simulation { timeline, nodes: consoles, chronicle, .. } = take simulation
  Outcome { timeline, nodes: consoles, chronicle }
}

fn Simulation.run_before(edit self, end: Duration) {
  claim @chronicle.founders == old @chronicle.founders

  loop {
    player = @next_ticks.find_min_by(time => time) else panic("a scenario has a player")
    tick_time = @next_ticks[player]
    if @network.next_delivery(min(tick_time, end)) is some(delivery) {
      @deliver(delivery.packet.value, delivery.to, delivery.time)
    } else if tick_time < end {
      @tick(player, tick_time)
    } else {
      return
    }
  }
}

fn Simulation.deliver(edit self, packet: Packet, player: Player, now: Duration) {
  proved require @chronicle.has_said(packet.gossip)

  claim @chronicle.founders == old @chronicle.founders

  var events = List<Event>()
  between = @nodes[player].receive(packet, now, edit events)
  proof agreement.hearing_keeps_sound(@chronicle, player, between, packet.gossip)
  @chronicle = proof_only(@chronicle.after(player, between))
  proof agreement.own_step_keeps_sound(@chronicle, player, @nodes[player].membership)
  @chronicle = proof_only(@chronicle.after(player, @nodes[player].membership))
  @record(now, player, events)
}

fn Simulation.tick(edit self, player: Player, now: Duration) {
  claim @chronicle.founders == old @chronicle.founders

  var events = List<Event>()
  packet = Frozen.of(@nodes[player].tick(now, edit events))
  proof agreement.own_step_keeps_sound(@chronicle, player, @nodes[player].membership)
  @chronicle = proof_only(@chronicle.after(player, @nodes[player].membership))

  // The packet is the state that has just been chronicled, so it's safe to deliver at any time.
  prove @chronicle.has_said(packet.gossip)
  @record(now, player, events)
  @next_ticks[player] = now + probe_interval
  if @nodes[player].is_silent() { return }
  for peer in 0..@nodes.size {
    if peer != player { @network.send(player, peer, packet, now) }
  }
}

fn Simulation.take_step(edit self, step: Step) {
  claim @chronicle.founders == old @chronicle.founders

  @timeline.push(Entry { time: step.time, what: :step(step.text) })
  match step.action {
    :change(change, links) => @network.apply(change, links)
    :propose(proposers) => for player in proposers.players() { @open_ballot(player, step.time) }
    :join(askers) => for player in askers.players() { @nodes[player].want_seat() }
  }
}

fn Simulation.open_ballot(edit self, player: Player, now: Duration) {
  claim @chronicle.founders == old @chronicle.founders

  var events = List<Event>()
  @nodes[player].open_ballot(now, edit events)
  proof agreement.own_step_keeps_sound(@chronicle, player, @nodes[player].membership)
  @chronicle = proof_only(@chronicle.after(player, @nodes[player].membership))
  @record(now, player, events)
}

fn Simulation.record(edit self, time: Duration, player: Player, events: [Event]) {
  proved require player < @nodes.size and every event in events { @nodes[player].bears_out(event) }

  claim identical(self, Simulation { ..old self, timeline: @timeline })

  for event in events { @timeline.push(Entry { time, what: :event(player, event) }) }
}

spec fn follows(chronicle: Chronicle, nodes: [Node]) -> Bool {
  chronicle.consoles.size == nodes.size
    and every player, console in nodes { chronicle.consoles[player] == console.membership }
}

// Each ratification in the timeline is in the history of the console that announced it.
pub spec fn is_borne_out(timeline: [Entry], nodes: [Node]) -> Bool {
  every entry in timeline {
    if entry.what is :event(player, event) {
      player < nodes.size and nodes[player].bears_out(event)
    }
  }
}
