// Plays a scenario out. The consoles only affect each other through packets on the network.
import random
import ./group { Player }
import ./network { Network }
import ./node { Event, Node, Packet, tick_interval }
import ./scenario { Scenario, Step }

pub type Happening = step(Text) | event(Player, Event)
pub data Entry { time: Duration, what: Happening }

// What happened, and each player's console at the end.
pub data Outcome { timeline: List<Entry>, nodes: List<Node> }

type Simulation {
  nodes: List<Node>,
  next_ticks: List<Duration>,
  network: Network<Frozen<Packet>>,
  timeline: List<Entry> = [],
}

// The seed decides when each console ticks, and which packets are lost or late.
pub fn simulate(scenario: Scenario, seed: Int) -> Outcome {
  var rng = random.stream(seed, 1)
  founders = scenario.founders()
  var simulation = Simulation {
    nodes: founders.players().map(player => Node.new(player, founders)),
    next_ticks: founders.players().map(_ => rng.below(tick_interval.ms()) * 1ms),
    network: Network.new(seed),
  }

  for step in scenario.steps {
    simulation.run_before(step.time)
    simulation.take_step(step)
  }

  simulation.run_before(scenario.length)
  Outcome { timeline: take simulation.timeline, nodes: take simulation.nodes }
}

fn Simulation.run_before(edit self, end: Duration) {
  loop {
    player = @next_ticks.find_min_by(time => time) else panic("a scenario has a player")
    tick_time = @next_ticks[player]
    if @network.next_delivery(min(tick_time, end)) is some(delivery) {
      var events = List<Event>()
      @nodes[delivery.to].receive(delivery.packet.value, delivery.time, edit events)
      @record(delivery.time, delivery.to, events)
    } else if tick_time < end {
      @tick(player, tick_time)
    } else {
      return
    }
  }
}

fn Simulation.tick(edit self, player: Player, now: Duration) {
  var events = List<Event>()
  packet = Frozen.of(@nodes[player].tick(now, edit events))
  @record(now, player, events)
  for peer in 0..@nodes.size {
    if peer != player { @network.send(player, peer, packet, now) }
  }

  @next_ticks[player] = now + tick_interval
}

fn Simulation.take_step(edit self, step: Step) {
  @timeline.push(Entry { time: step.time, what: :step(step.text) })
  match step.action {
    :change(change, links) => @network.apply(change, links)
    :propose(proposers) => for player in proposers.players() {
      var events = List<Event>()
      @nodes[player].open_ballot(step.time, edit events)
      @record(step.time, player, events)
    }
  }
}

fn Simulation.record(edit self, time: Duration, player: Player, events: [Event]) {
  for event in events { @timeline.push(Entry { time, what: :event(player, event) }) }
}
