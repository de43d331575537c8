import random
import ./helpers { first_players, group_of, reports_without, set_link }
import ./links { Reports }

test "an asker is ready after 3s, and due after 2s more" {
  var lobby = Lobby.new(), watch = LinkWatch.new()
  members = first_players(2)
  watch.observe(reports_without([]), 1s)
  lobby.observe(group_of([2]), 1s)
  expect lobby.ready(members, watch, 3999ms) == nobody
    and lobby.ready(members, watch, 4s) == group_of([2])
  expect not lobby.is_due(members, watch, 5999ms) and lobby.is_due(members, watch, 6s)
}

test "a player whose links worked before it asked is ready at once, but still waits 2s" {
  var lobby = Lobby.new(), watch = LinkWatch.new()
  members = first_players(2)
  watch.observe(reports_without([]), 0s)
  lobby.observe(nobody, 0s)
  watch.observe(reports_without([]), 10s)
  lobby.observe(group_of([2]), 10s)
  expect lobby.ready(members, watch, 10s) == group_of([2])
  expect not lobby.is_due(members, watch, 11_999ms) and lobby.is_due(members, watch, 12s)
}

data Sighting { time: Duration, reports: Reports }

test "who is ready matches a look back over the last 3s" (seed: u32) {
  var rng = random.new(seed)
  var lobby = Lobby.new()
  var watch = LinkWatch.new()
  var sightings = List<Sighting>()
  for tick in 0..40 {
    now = tick * 500ms
    var reports = reports_without([])
    set_link(edit reports, rng.below(8), rng.below(8), :one_way)
    if rng.chance(0.1) { reports.by_player[rng.below(8)] = none }
    askers = group_of(rng.sample([4, 5, 6, 7], 3))
    staying = rng.sample([0, 1, 2, 3], rng.between(1, 4))
    watch.observe(reports, now)
    lobby.observe(askers, now)
    sightings.push(Sighting { time: now, reports })

    recent = sightings.filter(seen => seen.time >= now - 3s)
    expected = askers.players().filter(
      asker => now >= 3s
        and recent.all(seen => staying.all(member => seen.reports.delay(asker, member) is not none))
    )
    expect lobby.ready(group_of(staying), watch, now).players() == expected
  }
}
