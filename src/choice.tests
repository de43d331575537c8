import ./helpers {
  first_players, group_of, random_reports, random_standing, reports_without, set_link,
}

test "everyone stays while every link works" {
  expect best_group(first_players(8), reports_without([]), Standing {}) == first_players(8)
  expect best_group(group_of([1, 4, 6]), reports_without([]), Standing {}) == group_of([1, 4, 6])
}

test "the newer of two players who can't connect leaves" {
  expect best_group(first_players(4), reports_without([(1, 2)]), Standing {}) == group_of([0, 1, 3])
}

test "the longest-standing player leaves if that keeps more people" {
  expect best_group(first_players(4), reports_without([(0, 1), (0, 2)]), Standing {})
    == group_of([1, 2, 3])
}

test "a link counts only if both ends vouch for it" {
  var reports = reports_without([])
  (reporter, peer) = each((0, 2), (2, 0))
  set_link(edit reports, reporter, peer, each(:silent, :one_way))
  expect best_group(first_players(3), reports, Standing {}) == group_of([0, 1])
}

test "a player who hasn't reported can't stay, even alone" {
  var reports = reports_without([(1, 2)])
  reports.by_player[0] = none
  expect best_group(first_players(3), reports, Standing {}) == group_of([1])
  expect best_group(group_of([0]), reports, Standing {}) == group_of([])
}

fn vouches(reports: Reports, a: Player, b: Player) -> Bool {
  reports.by_player[a] is some(report) and (a == b or report[b] is :two_way(_))
}

// Grows every fully connected list of players, then takes the longest, and the first in
// dictionary order among those, once each is sorted by standing.
fn model_group(pool: [Player], reports: Reports, standing: Standing) -> List<Player> {
  var groups: List<List<Player>> = [[]]
  for player in pool {
    for known in copy groups {
      grown = known + [player]
      if grown.all(a => grown.all(b => vouches(reports, a, b))) { groups.push(grown) }
    }
  }

  groups.sorted_by(
    players => (-players.size, players.map(player => (standing.cohorts[player], player)).sorted())
  )[0]
}

test "the group matches a plain model" (seed: u32, missing: Group) {
  pool = each(first_players(8), Group { bits: ~missing.bits })
  reports = random_reports(seed)
  standing = each(Standing {}, random_standing(seed))
  expect best_group(pool, reports, standing).players()
    == model_group(pool.players(), reports, standing)
}
