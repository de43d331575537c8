import ./helpers { first_players, group_of, reports_without, set_link }
import ./links { Link, Reports }

// Player 0 reports `link` to player 1, who hears nothing back.
fn reporting(link: Link) -> Reports {
  var reports = reports_without([(0, 1)])
  set_link(edit reports, 0, 1, link)
  reports
}

// Observes a set of reports every 10s, and returns how long the last one leaves a link in doubt.
fn doubt_after(history: [Reports], members: Group = first_players(3)) -> Duration {
  var watch = LinkWatch.new(), now = 0s, waited = 0s
  for reports in history {
    now += 10s
    watch.observe(reports, now)
  }

  while is_in_doubt(members, watch, now + waited) { waited += 1ms }
  waited
}

test "a first report and each step forward earn 3s, but standing still or falling back doesn't" {
  (silent, one_way) = (reporting(:silent), reporting(:one_way))
  expect doubt_after([silent]) == 3s
  expect doubt_after([silent, silent]) == 0s
  expect doubt_after([silent, one_way]) == 3s
  expect doubt_after([one_way, reporting(:two_way(40ms))]) == 3s
  expect doubt_after([reporting(:two_way(40ms)), reporting(:two_way(90ms))]) == 0s
  expect doubt_after([one_way, silent]) == 0s
  expect doubt_after([one_way, silent, one_way]) == 3s
}

test "a pair that comes apart gets its own 2s, whatever other links have done" {
  expect doubt_after([reports_without([]), reporting(:one_way)]) == 2s
  expect doubt_after([reports_without([(1, 2)]), reports_without([(1, 2), (0, 2)])]) == 2s
}

test "a report that expires and comes back the same isn't a step" {
  var missing = reporting(:one_way)
  missing.by_player[0] = none
  expect doubt_after([reporting(:one_way), missing, reporting(:one_way)]) == 0s
}

test "nobody waits for a pair that has connected, or for a player who has left" {
  expect doubt_after([reporting(:one_way), reports_without([])]) == 0s
  expect doubt_after([reporting(:one_way)], group_of([0, 2])) == 0s
}

test "joining is a step forward for a link that still looks broken, but not for one that works" {
  (before, doubt) = each((reporting(:one_way), 3s), (reports_without([]), 2s))
  var watch = LinkWatch.new()
  watch.observe(before, 0s)
  watch.welcome(0, 10s)
  watch.observe(reporting(:one_way), 10s)
  expect is_in_doubt(first_players(3), watch, 10s + doubt - 1ms)
  expect not is_in_doubt(first_players(3), watch, 10s + doubt)
}

test "a slow link adds three trips of up to 3s, even once it's cut, but not if it's an outsider's" {
  (round_trip, doubt) = each((600ms, 2s), (700ms, 4100ms), (5600ms, 11s))
  var slow = reports_without([])
  set_link(edit slow, 2, 1, :two_way(round_trip))
  history = [slow, reports_without([(0, 1), (1, 2)])]
  expect doubt_after(history) == doubt and doubt_after(history, first_players(2)) == 2s
}

test "a larger group is waited for, and so is a tie's winner beside a dead link, but only for 10s" {
  (best, is_beside_dead_link, is_worse) = each(
    (group_of([0]), false, true),
    (group_of([1, 2]), true, true),
    (group_of([1, 2]), false, false),
  )
  (members, watch) = (first_players(3), LinkWatch.new())
  var trouble = Trouble.new(group_of([0, 1]), 0s)
  trouble.observe(group_of([0, 1]), members, watch, 0s)
  trouble = trouble.paused(1s) else panic("the pause has only begun")
  for now in [6s, 14_999ms, 15s] {
    trouble.observe(best, members, watch, now)
    expect trouble.has_seen_better(Standing {}, is_beside_dead_link) == (is_worse and now < 15s)
  }
}
