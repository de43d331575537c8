import ./helpers { first_players, group_of, plan_for, random_reports, reports_without, set_link }

test "a tie for host goes to the longest-standing member" {
  plan = plan_for(4, reports_without([(0, 2), (0, 3)]))
  expect plan.members == group_of([1, 2, 3]) and plan.host == 1 and plan.leavers() == [0]
}

test "the host has the lowest worst delay, and not the lowest average" {
  var reports = reports_without([])
  for (a, b, delay) in [
    (0, 1, 10ms),
    (0, 2, 10ms),
    (0, 3, 90ms),
    (1, 2, 85ms),
    (1, 3, 80ms),
    (2, 3, 80ms),
  ] {
    set_link(edit reports, a, b, :two_way(delay))
    set_link(edit reports, b, a, :two_way(delay))
  }

  expect plan_for(4, reports).host == 1
}

test "a slow link to someone who leaves doesn't count" {
  var reports = reports_without([(1, 3)])
  set_link(edit reports, 0, 3, :two_way(900ms))
  expect plan_for(4, reports).host == 0
}

test "the slower of a pair's two measurements counts" {
  var reports = reports_without([])
  set_link(edit reports, 1, 0, :two_way(41ms))
  expect plan_for(3, reports).host == 2
}

test "there's no plan without a report" {
  expect Plan.of(first_players(8), 0, Reports { by_player: [none; max_players] }) is none
}

fn measured(reports: Reports, a: Player, b: Player) -> Duration {
  if a != b and reports.by_player[a] is some(report) and report[b] is :two_way(delay) {
    delay
  } else {
    0s
  }
}

test "the host matches a plain model" (seed: u32) {
  reports = random_reports(seed)
  plan = plan_for(8, reports)
  members = plan.members.players()
  ranking = members.map(a => {
    (members.flat_map(b => [measured(reports, a, b), measured(reports, b, a)]).max() else 0s, a)
  })

  expect plan.host == ranking.sorted()[0].1
}
