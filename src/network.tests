import ./helpers { group_of }

fn between(from: Player, to: Player, both_ways: Bool) -> Links {
  Links { from: group_of([from]), to: group_of([to]), both_ways }
}

fn arrivals(edit network: Network<Int>, deadline: Duration) -> List<(Int, Duration)> {
  var arrived = List<(Int, Duration)>()
  while network.next_delivery(deadline) is some(delivery) {
    arrived.push((delivery.packet, delivery.time))
  }

  arrived
}

test "packets arrive after their link's delay" {
  var network = Network<Int>(1)
  network.apply(:delay(70ms), between(0, 1, true))
  network.send(1, 0, 100, 0s)
  network.send(0, 2, 101, 0s)
  network.send(0, 2, 102, 0s)
  expect arrivals(edit network, 69ms) == [(101, 20ms), (102, 20ms)]
  expect arrivals(edit network, 70ms) == [(100, 70ms)]
}

test "a delay can be one way" {
  var network = Network<Int>(1)
  network.apply(:delay(70ms), between(0, 1, false))
  network.send(0, 1, 100, 0s)
  network.send(1, 0, 101, 0s)
  expect arrivals(edit network, 1h) == [(101, 20ms), (100, 70ms)]
}

test "a cut can be one way, and can heal" {
  var network = Network<Int>(1)
  network.apply(:cut, between(0, 1, false))
  network.send(0, 1, 100, 0s)
  network.send(1, 0, 101, 0s)
  network.apply(:heal, between(1, 0, true))
  network.send(0, 1, 102, 1s)
  expect arrivals(edit network, 1h) == [(101, 20ms), (102, 1020ms)]
}

test "loss drops its share of packets, and jitter reorders the rest" {
  var network = Network<Int>(1)
  network.apply(:loss(30), between(0, 1, false))
  network.apply(:jitter(50ms), between(0, 1, false))
  for number in 0..1000 { network.send(0, 1, number, 0s) }
  arrived = arrivals(edit network, 1h)
  expect 650 < arrived.size < 750 and not arrived.is_sorted()
  expect arrived[0].1 == 20ms and arrived[arrived.size - 1].1 == 70ms
}
