import ./helpers { first_players, group_of }
import ./monitor { probe_interval }

// Consoles on a network with no delay, which all tick together.
type Room { consoles: List<Node>, now: Duration = 0s, events: List<Event> = [] }

fn Room.new(count: Int) -> Room {
  Room {
    consoles: first_players(count).players().map(me => Node.new(me, first_players(count), 0, none)),
  }
}

// Returns both directions of each link.
fn both_ways(links: [(Int, Int)]) -> List<(Int, Int)> { links + links.map(((a, b)) => (b, a)) }

// `cut` has the sender and the receiver of each direction that drops its packets.
fn Room.run(edit self, time: Duration, cut: [(Int, Int)] = []) {
  end = @now + time
  while @now < end {
    for from in 0..@consoles.size {
      packet = @consoles[from].tick(@now, edit @events)
      for to in 0..@consoles.size {
        if to != from and not cut.has((from, to)) {
          @consoles[to].receive(packet, @now, edit @events)
        }
      }
    }

    @now += probe_interval
  }
}

fn Room.statuses(self) -> List<Status> { @consoles.map(console => console.shown_status(@now)) }

test "nothing happens while every link works, or after a hiccup" {
  var room = Room.new(3)
  room.run(3s)
  room.run(2s, cut: both_ways([(1, 2)]))
  expect room.statuses() == [:deciding, :deciding, :deciding]
  room.run(5s)
  expect room.events == [] and room.statuses() == [:playing, :playing, :playing]
}

test "a link that stays broken removes its newer end" {
  var room = Room.new(3)
  room.run(4s, cut: both_ways([(1, 2)]))
  expect room.statuses() == [:playing, :playing, :left]
  expect room.consoles.all(console => console.membership.members() == group_of([0, 1]))
}

test "an even split removes nobody, even as it heals" {
  var room = Room.new(4)
  room.run(15s, cut: both_ways([(0, 2), (0, 3), (1, 2), (1, 3)]))
  expect room.statuses().all(status => status == :no_majority)
  room.run(1s, cut: both_ways([(0, 3), (1, 2)]))
  room.run(3s)
  expect room.events == [] and room.statuses().all(status => status == :playing)
}

test "a console that hears nobody doesn't disturb the vote" {
  var room = Room.new(3)
  room.run(5s, cut: [(1, 0), (2, 0)])
  expect room.statuses() == [:no_majority, :playing, :playing]
  expect room.consoles[0].membership.election.ballot() == 0
}

test "an early ballot proposes nothing while every link works" {
  var room = Room.new(3)
  room.consoles[2].open_ballot(0s, edit room.events)
  room.run(5s)
  expect room.events == [:opened(2, 10)]
}

// The link between 1 and 2 stays down. Whether 1 or 2 should go depends on the flapping one.
test "a flapping link can't put a decision off for ever" {
  var room = Room.new(4)
  for _ in 0..5 {
    room.run(600ms, cut: both_ways([(1, 2)]))
    room.run(1900ms, cut: both_ways([(1, 2), (1, 3)]))
    expect room.now > 10s or room.events == []
  }

  expect room.consoles[0].membership.session() == 2
}

// One of these rhythms changes the best group on the very tick at which it would have settled.
test "a link that flaps in step with the timers can't put a decision off for ever" {
  (down, up) = (each(27..=31) * probe_interval, each(10..=12) * probe_interval)
  var room = Room.new(4)
  room.run(3s)
  for _ in 0..4 {
    room.run(down, cut: both_ways([(1, 2)]) + [(1, 3)])
    room.run(up, cut: both_ways([(1, 2)]))
  }

  expect room.consoles[0].membership.session() > 1
}

test "a console that has left can't be made to open a ballot" {
  var room = Room.new(3)
  room.run(4s, cut: both_ways([(1, 2)]))
  room.events.clear()
  room.consoles[2].open_ballot(room.now, edit room.events)
  expect room.events == []
}
