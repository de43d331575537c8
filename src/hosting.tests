import ./helpers { first_players, reports_without, set_link }

// Every other link that isn't cut has a round trip of 40ms.
fn reports_with(slow: [(Player, Player, Duration)], cut: [(Player, Player)] = []) -> Reports {
  var reports = reports_without(cut)
  for (a, b, round_trip) in slow { set_link(edit reports, a, b, :two_way(round_trip)) }
  reports
}

test "a host is slow at exactly the margin, and not below it" {
  expect is_slow(0, first_players(3), reports_with([(0, 1, 140ms)]), 100ms)
  expect not is_slow(0, first_players(3), reports_with([(0, 1, 139ms)]), 100ms)
}

test "a host isn't slow if nobody would do better, or over a link to an outsider" {
  reports = reports_with([(0, 1, 400ms), (0, 2, 400ms), (0, 3, 900ms)])
  expect not is_slow(0, first_players(each(1..=3)), reports, 1ms)
}

test "a member with a broken link isn't the lowest, but one with none still is" {
  reports = reports_with([(0, 1, 400ms)], cut: [(2, 3)])
  expect not is_slow(0, first_players(4), reports, 100ms)
  expect is_slow(0, first_players(5), reports, 100ms)
}

test "a broken link doesn't make the host slow" {
  expect not is_slow(0, first_players(3), reports_without([(0, 1)]), 1ms)
}

test "a move is due after 3s on end, whoever has been the lowest" {
  var watch = HostWatch.new(100ms)
  watch.observe(0, first_players(3), reports_with([(0, 1, 400ms)]), 1s)
  watch.observe(0, first_players(3), reports_with([(0, 2, 400ms)]), 2s)
  expect not watch.is_due(3999ms) and watch.is_due(4s)
}

test "the 3s start again after a quick moment, or a restart" {
  var watch = HostWatch.new(100ms)
  (members, slow) = (first_players(3), reports_with([(0, 1, 400ms)]))
  watch.observe(0, members, slow, 1s)
  if each(true, false) { watch.observe(0, members, reports_with([]), 2s) } else { watch.restart() }
  watch.observe(0, members, slow, 3s)
  expect not watch.is_due(5999ms) and watch.is_due(6s)
}

test "with no margin, a move is never due" {
  var watch = HostWatch.new(none)
  watch.observe(0, first_players(3), reports_with([(0, 1, 5s)]), 0s)
  expect not watch.is_due(1h)
}
