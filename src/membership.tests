import ./helpers { first_players, group_of, plan_without }

fn founders(count: Int) -> List<Membership> {
  first_players(count).players().map(player => Membership.new(player, first_players(count)))
}

fn relay(edit consoles: List<Membership>, route: [Player]) {
  for hop in 1..route.size {
    gossip = consoles[route[hop - 1]].gossip()
    consoles[route[hop]].hear(gossip)
    consoles[route[hop]].count_votes()
  }
}

// The proposer starts and ends the route, and those on it are the only ones to hear of the vote.
fn vote_out(edit consoles: List<Membership>, leaver: Player, route: [Player]) {
  proposer = route[0]
  consoles[proposer].open_ballot()
  relay(edit consoles, route)
  _ = consoles[proposer].propose(
    plan_without(leaver, consoles[proposer].members()),
    is_stale: false,
  )
  relay(edit consoles, route)
}

test "each session is ratified by a majority of the one before" {
  var consoles = founders(4)
  vote_out(edit consoles, 3, [0, 1, 2, 0])
  expect consoles[0].session() == 2 and consoles[0].members() == group_of([0, 1, 2])

  // Two weren't a majority of four, but they are of three.
  relay(edit consoles, [0, 1])
  vote_out(edit consoles, 2, [0, 1, 0])
  expect consoles[0].session() == 3 and consoles[0].members() == group_of([0, 1])

  expect consoles[3].session() == 1 and consoles[3].is_member()
  relay(edit consoles, [0, 3])
  expect consoles[3].history == consoles[0].history and not consoles[3].is_member()
}

test "a console that has left can't make up a majority" {
  var consoles = founders(3)
  vote_out(edit consoles, 2, [0, 1, 0])
  relay(edit consoles, [0, 2])
  vote_out(edit consoles, 1, [0, 2, 0])
  expect consoles.all(console => console.session() == 2)
}

test "votes from an earlier session don't count in a later one" {
  var consoles = founders(3)
  consoles[0].open_ballot()
  relay(edit consoles, [0, 1, 0])
  _ = consoles[0].propose(plan_without(2, first_players(3)), is_stale: false)
  late = consoles[0].gossip()
  relay(edit consoles, [0, 1])
  consoles[1].hear(late)
  expect consoles[1].count_votes() is none
  expect consoles[1].session() == 2 and consoles[1].election.ballot() == 0
}
