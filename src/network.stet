// A simulated network, in which each direction of each link can fail in its own way.
import random
import ./group { Group, Player, max_players }

pub type Percent = Int where 0 <= it <= 100
pub type Delay = Duration where it >= 0s

pub type Change =
  | cut
  | heal           // This only undoes a cut.
  | delay(Delay)   // One way.
  | jitter(Delay)  // Each packet takes up to this much longer, so packets may be reordered.
  | loss(Percent)

// The links from each player in `from` to each in `to`, and back too if `both_ways` is set.
pub data Links { from: Group, to: Group, both_ways: Bool }

fn Links.has(self, sender: Player, receiver: Player) -> Bool {
  (@from.has(sender) and @to.has(receiver))
    or (@both_ways and @from.has(receiver) and @to.has(sender))
}

data Condition { is_cut: Bool = false, delay: Delay = 20ms, jitter: Delay = 0s, loss: Percent = 0 }

pub data Delivery<T> { time: Duration, serial: Int, to: Player, packet: T }

pub type Network<T> {
  conditions: [[Condition; max_players]; max_players],  // By sender, and then by receiver.
  in_flight: Heap<Delivery<T>>,
  sent_count: Int = 0,
  rng: random.Rng,
}

pub fn Network.new<T>(seed: Int) -> Network<T> {
  claim result.deliveries().size == 0

  Network {
    conditions: [[Condition {}; max_players]; max_players],
    in_flight: Heap(),
    rng: random.new(seed),
  }
}

pub spec fn Network.deliveries<T>(self) -> [Delivery<T>] { @in_flight.items() }

// Packets that are already on their way aren't affected.
pub fn Network.apply<T>(edit self, change: Change, links: Links) {
  claim identical(@deliveries(), (old self).deliveries())

  for sender in 0..max_players {
    for receiver in 0..max_players {
      if not links.has(sender, receiver) { continue }
      edit condition = @conditions[sender][receiver]
      match change {
        :cut => condition.is_cut = true
        :heal => condition.is_cut = false
        :delay(delay) => condition.delay = delay
        :jitter(jitter) => condition.jitter = jitter
        :loss(loss) => condition.loss = loss
      }
    }
  }
}

pub fn Network.send<T>(edit self, from: Player, to: Player, take packet: T, now: Duration) {
  // The network may lose a packet, but it never alters one or makes one up.
  claim every delivery in @deliveries() {
    identical(delivery.packet, old packet)
      or any earlier in (old self).deliveries() { identical(earlier, delivery) }
  }

  condition = @conditions[from][to]
  if condition.is_cut or @rng.below(100) < condition.loss { return }
  time = now + condition.delay + @rng.between(0, condition.jitter.ms()) * 1ms
  @in_flight.push(Delivery { time, serial: @sent_count, to, packet }, arrives_first)
  @sent_count += 1
}

// Returns the next packet to arrive, unless that's after `deadline`.
pub fn Network.next_delivery<T>(edit self, deadline: Duration) -> Delivery<T>? {
  claim if result is some(delivery) {
    any earlier in (old self).deliveries() { identical(earlier, delivery) }
  }

  claim every delivery in @deliveries() {
    any earlier in (old self).deliveries() { identical(earlier, delivery) }
  }

  if (try @in_flight.peek()).time > deadline { return none }
  @in_flight.pop(arrives_first)
}

fn arrives_first<T>(a: Delivery<T>, b: Delivery<T>) -> Bool {
  (a.time, a.serial) < (b.time, b.serial)
}
