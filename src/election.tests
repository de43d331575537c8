import ./helpers { first_players, group_of, plan_without }

fn elections(count: Int) -> List<Election> {
  first_players(count).players().map(player => Election.new(player, first_players(count)))
}

// Passes a table along a route: from its first console to the second, and so on.
fn relay(edit consoles: List<Election>, route: [Player]) {
  for hop in 1..route.size {
    stances = consoles[route[hop - 1]].stances
    consoles[route[hop]].hear(stances)
  }
}

test "three of five ratify a plan, even through a relay, and two can't" {
  var consoles = elections(5)
  plan = plan_without(4, first_players(5))
  consoles[0].open_ballot()
  relay(edit consoles, [0, 1, 0])
  expect not consoles[0].can_propose()
  relay(edit consoles, [1, 2, 1, 0])
  expect consoles[0].can_propose()
  expect consoles[0].propose(plan, is_stale: false) is none

  relay(edit consoles, [0, 1, 0, 1])
  expect consoles.all(console => console.outcome() is none)
  relay(edit consoles, [1, 2])
  expect consoles[2].outcome()
    == Ratification { vote: Vote { ballot: 8, plan }, voters: group_of([0, 1, 2]) }
}

test "a proposer gets one plan for each ballot" {
  var consoles = elections(3)
  consoles[0].open_ballot()
  relay(edit consoles, [0, 1, 0])
  expect not consoles[1].can_propose()
  _ = consoles[0].propose(plan_without(2, first_players(3)), is_stale: false)
  before = consoles[0].stances
  _ = consoles[0].propose(plan_without(1, first_players(3)), is_stale: false)
  expect consoles[0].stances == before
}

test "a console that has backed a rival ignores the lower ballot's plan" {
  var consoles = elections(3)
  consoles[0].open_ballot()
  relay(edit consoles, [0, 1, 0])
  _ = consoles[0].propose(plan_without(2, first_players(3)), is_stale: false)
  consoles[2].open_ballot()
  relay(edit consoles, [2, 1])
  relay(edit consoles, [0, 1])
  expect consoles[1].stances[1] == Stance { promised: 10 }
}

test "a rival takes over a plan that was ratified behind its back" {
  var consoles = elections(3)
  plan = plan_without(2, first_players(3))
  consoles[0].open_ballot()
  relay(edit consoles, [0, 1, 0])
  _ = consoles[0].propose(plan, is_stale: false)
  relay(edit consoles, [0, 1])
  expect consoles[1].outcome()?.vote.plan == plan

  consoles[2].open_ballot()
  relay(edit consoles, [2, 1, 2])
  expect consoles[2].propose(plan_without(0, first_players(3)), is_stale: false) == 8
  expect consoles[2].stances[2].vote == Vote { ballot: 10, plan }
}

test "a late table doesn't undo a newer one" {
  var consoles = elections(3)
  consoles[0].open_ballot()
  late = consoles[0].stances
  consoles[0].open_ballot()
  relay(edit consoles, [0, 1])
  before = consoles[1].stances
  consoles[1].hear(late)
  expect consoles[1].stances == before
}

// Player 0 proposes to remove the last player, who outbids it before anybody else has voted.
fn outbid_plan(count: Int) -> List<Election> {
  var consoles = elections(count)
  consoles[0].open_ballot()
  relay(edit consoles, first_players(count).players() + [0])
  _ = consoles[0].propose(plan_without(count - 1, first_players(count)), is_stale: false)
  consoles[count - 1].open_ballot()
  consoles
}

test "a plan that only half voted for can be dropped, though one of the rest has since gone" {
  var consoles = outbid_plan(4)
  relay(edit consoles, [0, 1])
  relay(edit consoles, [3, 2])
  consoles[2].open_ballot()
  relay(edit consoles, [2, 1, 0, 2])
  (wanted, is_stale) = (plan_without(0, first_players(4)), each(true, false))
  _ = consoles[2].propose(wanted, is_stale)
  expect (consoles[2].stances[2].vote?.plan == wanted) == is_stale
}

test "a plan can't be dropped while somebody's vote could have made its majority" {
  var consoles = outbid_plan(3)
  relay(edit consoles, [2, 0, 2])
  expect consoles[2].propose(plan_without(0, first_players(3)), is_stale: true) == 8
}
