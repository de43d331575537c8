// Returns how long a ballot that starts now is left to run.
fn Pacer.time_allowed(edit self, goal: Goal, lag: Duration = 0s) -> Duration {
  @restart_clock(0s)
  var waited = 0s
  while @is_ballot_running(goal, lag, waited) { waited += 1ms }
  waited
}

test "the first ballot of a session needn't wait" {
  expect not Pacer.new().is_ballot_running(each(Goal.all), 9s, 0s)
}

test "a ballot gets 2s more for each one opened, and removals are counted apart" {
  var pacer = Pacer.new()
  for goal in [Goal.remove, :admit, :change_host] { pacer.count_ballot(goal) }
  expect pacer.time_allowed(:remove) == 4s
  expect pacer.time_allowed(:admit) == 6s and pacer.time_allowed(:change_host) == 6s
  pacer.forget_removals()
  expect pacer.time_allowed(:remove) == 2s and pacer.time_allowed(:admit) == 6s
}

test "slow links only give a removal's ballot more time" {
  var pacer = Pacer.new()
  expect pacer.time_allowed(:remove, lag: 9s) == 11s
  expect pacer.time_allowed(each(:admit, :change_host), lag: 9s) == 2s
}
