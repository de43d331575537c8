import ./helpers {
  first_players, group_of, plan_for, random_reports, random_standing, rejoined, reports_without,
  set_link,
}

test "a tie for host goes to the longest-standing member" {
  plan = plan_for(4, reports_without([(0, 2), (0, 3)]))
  expect plan.members == group_of([1, 2, 3]) and plan.host == 1 and plan.leavers() == [0]
}

test "the host has the lowest worst delay, and not the lowest average" {
  var reports = reports_without([])
  for (a, b, delay) in [
    (0, 1, 10ms),
    (0, 2, 10ms),
    (0, 3, 90ms),
    (1, 2, 85ms),
    (1, 3, 80ms),
    (2, 3, 80ms),
  ] {
    set_link(edit reports, a, b, :two_way(delay))
    set_link(edit reports, b, a, :two_way(delay))
  }

  expect plan_for(4, reports).host == 1
}

test "a slow link to someone who leaves doesn't count" {
  var reports = reports_without([(1, 3)])
  set_link(edit reports, 0, 3, :two_way(900ms))
  expect plan_for(4, reports).host == 0
}

test "the slower of a pair's two measurements counts" {
  var reports = reports_without([])
  set_link(edit reports, 1, 0, :two_way(41ms))
  expect plan_for(3, reports).host == 2
}

test "there's no plan without a report" {
  expect Plan.of(first_players(8), Standing {}, 0, Reports { by_player: [none; max_players] })
    is none
}

test "only a member who has reported can propose" {
  var reports = reports_without([])
  reports.by_player[0] = none
  expect Plan.of(first_players(3), Standing {}, each(0, 3), reports) is none
}

// Players 0 and 1 connect, and only hear 2. That hears 3, which hears 4.
fn chain_of_relays() -> Reports {
  var reports = reports_without([(0, 3), (0, 4), (1, 3), (1, 4), (2, 4)])
  for (listener, speaker) in [(0, 2), (1, 2), (2, 3), (3, 4)] {
    set_link(edit reports, listener, speaker, :one_way)
    set_link(edit reports, speaker, listener, :silent)
  }

  reports
}

test "the vote is heard through any number of leavers, but not through an outsider" {
  expect Plan.of(first_players(5), Standing {}, 4, chain_of_relays())?.members == group_of([0, 1])
  expect Plan.of(group_of([0, 1, 2, 4]), Standing {}, 4, chain_of_relays())?.members
    == group_of([4])
}

test "each hop of a route needs its listener's report, whatever the speaker says" {
  var reports = chain_of_relays()
  set_link(edit reports, 4, 3, :two_way(40ms))
  if each(true, false) {
    set_link(edit reports, 3, 4, :silent)
  } else {
    reports.by_player[3] = none
  }

  expect Plan.of(first_players(5), Standing {}, 4, reports)?.members == group_of([4])
}

fn measured(reports: Reports, a: Player, b: Player) -> Duration {
  if a != b and reports.by_player[a] is some(report) and report[b] is :two_way(delay) {
    delay
  } else {
    0s
  }
}

test "the host matches a plain model" (seed: u32) {
  reports = random_reports(seed)
  standing = each(Standing {}, random_standing(seed))
  plan = plan_for(8, reports, standing)
  members = plan.members.players()
  ranking = members.map(a => {
    delays = members.flat_map(b => [measured(reports, a, b), measured(reports, b, a)])
    (delays.max() else 0s, standing.cohorts[a], a)
  })

  expect plan.host == ranking.sorted()[0].2
}

test "nobody leaves to make room for askers, however many there are" {
  reports = reports_without([(1, 2), (1, 3), (1, 4)])
  expect plan_for(2, reports).admitting(group_of([2, 3, 4])).members == first_players(2)
}

test "the largest set of askers joins, and a tie ignores any standing that they once had" {
  (askers, standing) = (group_of([2, 3, 4]), rejoined([2]))
  expect plan_for(2, reports_without([(2, 3), (2, 4)])).admitting(askers).joining
    == group_of([3, 4])
  expect plan_for(2, reports_without([(2, 3)]), standing).admitting(askers).joining
    == group_of([2, 4])
}

test "a player who comes back loses a tie for host" {
  plan = Plan.of(group_of([1, 2]), Standing {}, 1, reports_without([])) else panic("1 has reported")
  expect plan.admitting(group_of([0])).host == 1
}
