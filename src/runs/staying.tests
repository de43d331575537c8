// Whole runs in which nobody should be removed, and the faults that are just too much for that.
import random
import ../helpers { first_players, group_of }
import ../wiring { Players, names, random_links }
import ./harness { play, uneven_links }

// Slow links.

test "a link that's slow from the start removes nobody, up to 2.8s each way" {
  delay = each(700ms, 1200ms, 2800ms)
  links = each("A - B", "A > B", "D - *", "D > *", "* > D", "* - *")
  expect play("delay {links} {delay}\npropose C\nrun 15s", each(1..3), 4).rosters() == []
}

// Until a packet arrives, the consoles have nothing to tell the two apart by.
test "a link that takes 3.5s is treated exactly like one that's cut" {
  (start, seed) = (each(0s, 5s), each(1..4))
  slow = play("at {start} delay A - B 3.5s\nrun 15s", seed, 3)
  expect slow.rosters() == [group_of([0, 2])]
  expect slow.plans() == play("at {start} cut A - B\nrun 15s", seed, 3).plans()
}

test "nobody leaves over steady delays of up to 2.8s" (seed: u32, players: Players) {
  var rng = random.new(seed)
  lines = uneven_links(edit rng, players, 2800, has_jitter: false)
  expect play("{lines}propose A\nrun 16s", seed, players).rosters() == []
}

test "nobody leaves over delays that jitter and change, up to 1.3s" (seed: u32, players: Players) {
  var rng = random.new(seed), lines = ""
  for at in [0, rng.below(300), rng.below(3000), rng.below(8000)] {
    for line in uneven_links(edit rng, players, 1300, has_jitter: true).lines() {
      lines += "at {at}ms {line}\n"
    }
  }

  expect play("{lines}propose A\nrun 16s", seed, players).rosters() == []
}

// Brief faults.

test "an outage of 2s removes nobody, even at the start, and one of 3.5s does" {
  (start, seed) = (each(0s, 100ms, 5s), each(1..4))
  outage = "propose C\nrun 12s\nat {start} cut A - B\n"
  expect play("{outage}at {start + 2s} heal A - B", seed, 3).rosters() == []
  expect play("{outage}at {start + 3.5s} heal A - B", seed, 3).rosters() == [group_of([0, 2])]
}

test "two brief faults in a row don't add up, though either would remove the same player" {
  lines = "propose A\nat 4s cut A - C\nat 6s heal A - C\nat 5s cut B - C\nat 7s heal B - C\n"
  expect play("{lines}run 12s", each(1..4), 3).rosters() == []
}

test "nobody leaves over delays, jitter, light loss, early ballots or a hiccup" (
  seed: u32,
  players: Players,
) {
  var rng = random.new(seed), lines = "run 10s\nloss * - * 10%\n"
  for _ in 0..4 {
    lines += "delay {random_links(edit rng, players)} {rng.below(100)}ms\n"
    lines += "jitter {random_links(edit rng, players)} {rng.below(50)}ms\n"
    lines += "at {rng.below(8000)}ms propose {names[rng.below(players)]}\n"
    lines += "at 3s cut {random_links(edit rng, players)}\n"
  }

  expect play("{lines}at 4500ms heal * - *", seed, players).rosters() == []
}

// The seed staggers the consoles' ticks, and the early ballot lets a plan out as soon as it's ripe.
test "one outage of 2s removes nobody, on links of up to 300ms" (seed: u32, players: Players) {
  var rng = random.new(seed)
  var lines = uneven_links(edit rng, players, 300, has_jitter: true)
  start = rng.below([200, 1500, 6000][rng.below(3)])
  for _ in 0..rng.between(1, 4) {
    lines += "at {start}ms cut {random_links(edit rng, players)}\n"
  }

  lines += "at {start + 2000}ms heal * - *\npropose A\nrun {start + 7000}ms"
  expect play(lines, seed, players).rosters() == []
}

// Splits with no majority.

test "a one-way even split removes nobody as it heals" {
  outcome = play("at 10s cut B,D > A,C\nat 21294ms heal * - *\nrun 25s", 15, 4)
  expect outcome.rosters() == []
}

test "a one-way cut between two players removes nobody as it heals, after an early ballot" {
  expect play("propose A\nat 1s cut A > B\nat 1m heal A - B\nrun 65s", players: 2).rosters() == []
}

// Packets only cross from a side to a later one, if at all, and no side has a majority.
test "a session with no majority calls no vote, and is whole once it heals" (
  seed: u32,
  players: Players,
) {
  var rng = random.new(seed), order = first_players(players).players().map(player => names[player])
  rng.shuffle(edit order)
  side_size = if rng.chance(0.7) { players / 2 } else { rng.between(1, players / 2) }
  sides = order.chunks(side_size).map(side => side.join(","))
  var lines = uneven_links(edit rng, players, 300, has_jitter: true)
  healed = rng.between(4000, 20_000)
  for at, side in sides {
    for earlier in sides[..at] {
      lines += "at 3s cut {side} {if rng.chance(0.8) { ">" } else { "-" }} {earlier}\n"
      lines += "at {healed + rng.below(500)}ms heal {side} - {earlier}\n"
    }
  }

  lines += "at {rng.below(6000)}ms propose {names[rng.below(players)]}\nrun {healed + 6000}ms"
  outcome = play(lines, seed, players)
  expect outcome.rosters() == []
  expect outcome.events() is [:opened(_, _)]  // That's the scenario's own ballot.
}
