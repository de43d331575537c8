import ./helpers {
  first_players, group_of, plan_for, plan_without, random_reports, reports_without,
}

test "a player who didn't report" {
  expect reason_for(1, plan_without(1, first_players(3))) == :no_report
}

test "a player who lost a tie" {
  expect reason_for(2, plan_for(4, reports_without([(1, 2)])))
    == :broken_links(group_of([1]), group_of([0, 2, 3]))
}

test "a player who would have cost two others their places" {
  expect reason_for(0, plan_for(4, reports_without([(0, 1), (0, 2)])))
    == :broken_links(group_of([1, 2]), group_of([0, 3]))
}

test "a player who can't hear the vote" {
  expect reason_for(2, plan_for(3, reports_without([(0, 2), (1, 2)])))
    == :cannot_hear_vote(group_of([0, 1]))
}

test "every blocker has a direction that's reported broken, and no working link does" (seed: u32) {
  plan = plan_for(8, random_reports(seed))
  for leaver in plan.leavers() {
    (:broken_links(blockers, _) | :cannot_hear_vote(blockers)) =
      reason_for(leaver, plan) else continue
    for member in plan.members.players() {
      expect blockers.has(member)
        == (is_unheard(leaver, member, plan.reports) or is_unheard(member, leaver, plan.reports))
    }
  }
}
