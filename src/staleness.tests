import ./election { Stance, Vote }
import ./helpers { first_players, plan_without }

fn voting(ballot: Int, plan: Plan) -> Stances {
  [Stance { promised: ballot, vote: Vote { ballot, plan } }; 8]
}

test "a plan goes stale for good once it's 3s old and every pair connects, even if taken over" {
  (age, is_whole, is_stale) = each((2999ms, true, false), (3s, true, true), (1m, false, false))
  var watch = PlanWatch.new()
  proposed = plan_without(2, first_players(3))
  watch.observe(voting(8, proposed), true, 5s)
  watch.observe(voting(9, proposed), is_whole, 5s + age)
  watch.observe(voting(9, proposed), false, 1h)
  expect watch.is_stale(proposed) == is_stale
  expect not watch.is_stale(plan_without(1, first_players(3)))
}
