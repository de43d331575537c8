import ./helpers { first_players, group_of, reports_without, set_link }

// Player 0 reports `link` to player 1, who hears nothing back.
fn reporting(link: Link) -> Reports {
  var reports = reports_without([(0, 1)])
  set_link(edit reports, 0, 1, link)
  reports
}

// Observes one set of reports a second from 1s on, and returns when a pair that's apart last
// advanced.
fn last_advance(history: [Reports], members: Group = first_players(3)) -> Int? {
  var progress = Progress.new()
  for index, reports in history { progress.observe(reports, (index + 1) * 1s) }
  for second in reverse 0..history.size {
    if progress.has_advanced(members, history[history.size - 1], second * 1s) { return second + 1 }
  }

  none
}

test "a first report and each step forward count, but standing still or falling back doesn't" {
  (silent, one_way) = (reporting(:silent), reporting(:one_way))
  expect last_advance([silent, silent]) == 1
  expect last_advance([silent, one_way, one_way]) == 2
  expect last_advance([silent, one_way, reporting(:two_way(40ms)), reporting(:two_way(90ms))]) == 3
  expect last_advance([reports_without([]), one_way, silent]) == 1
  expect last_advance([one_way, silent, one_way]) == 3
}

test "a report that expires and comes back the same isn't a step" {
  var missing = reporting(:one_way)
  missing.by_player[0] = none
  expect last_advance([reporting(:one_way), missing, reporting(:one_way)]) == 1
}

test "nobody waits for a pair that has connected, or for a player who has left" {
  expect last_advance([reporting(:one_way), reports_without([])]) is none
  expect last_advance([reporting(:one_way)], group_of([0, 2])) is none
}
