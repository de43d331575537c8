import ./helpers {
  first_players, group_of, plan_for, plan_without, rejoined, reports_without, set_link,
}

const names: List<Text> = ["Ann", "Bo", "Cy", "Dee", "Eli"]

fn explained(plan: Plan) -> List<Text> { Cast { names }.explain(plan) }

test "a tie names the player who won it" {
  var reports = reports_without([(1, 2)])
  set_link(edit reports, 0, 1, :two_way(90ms))
  expect explained(plan_for(4, reports)) == [
    "Staying: Ann, Bo and Dee.",
    "Host: Dee, whose worst round trip is 40ms. Ann's is 90ms.",
    "Cy leaves: Cy has no link with Bo.",
    "  A group with Cy is just as large, but the tie goes to Bo, who joined earlier.",
  ]
}

test "each broken direction is named" {
  var reports = reports_without([(0, 1)])
  set_link(edit reports, 0, 2, :silent)
  set_link(edit reports, 3, 0, :one_way)
  set_link(edit reports, 0, 4, :one_way)
  expect explained(plan_for(5, reports)) == [
    "Staying: Bo, Cy, Dee and Eli.",
    "Host: Bo, whose worst round trip is 40ms. Cy's is the same, but Bo joined first.",
    "Ann leaves: Ann has no link with Bo; Ann can't hear Cy or Dee; Ann isn't heard by Eli.",
    "  The largest group with Ann has 1, and this one has 4.",
  ]
}

test "a missing report, and a group of one" {
  expect explained(plan_without(0, first_players(2))) == [
    "Staying: Bo.",
    "Host: Bo, who is alone.",
    "Ann leaves: the proposer had no recent link report from Ann.",
  ]
}

test "ties go by standing, but names are listed in the scenario's order" {
  expect explained(plan_for(5, reports_without([(0, 4)]), rejoined([0, 1]))) == [
    "Staying: Bo, Cy, Dee and Eli.",
    "Host: Cy, whose worst round trip is 40ms. Dee's is the same, but Cy joined first.",
    "Ann leaves: Ann has no link with Eli.",
    "  A group with Ann is just as large, but the tie goes to Eli, who joined earlier.",
  ]
}

test "a leaver's reason speaks only of old members, and a newcomer may host" {
  var reports = reports_without([(3, 1), (3, 2), (3, 4)])
  for peer in [1, 2] { set_link(edit reports, 0, peer, :two_way(90ms)) }
  plan = plan_for(4, reports).admitting(group_of([4]))
  expect Cast { names }.summarize(plan) == "with Eli, without Dee"
  expect explained(plan) == [
    "Staying: Ann, Bo and Cy.",
    "Joining: Eli.",
    "Host: Eli, whose worst round trip is 40ms. Ann's is 90ms.",
    "Dee leaves: Dee has no link with Bo or Cy.",
    "  The largest group with Dee has 2, and 3 stay.",
  ]
}

test "only a change of host is announced, and its explanation is just the host's line" {
  var reports = reports_without([])
  set_link(edit reports, 0, 1, :two_way(400ms))
  plan = plan_for(3, reports)
  expect Cast { names }.announce(plan, 0) == "Cy takes over as host from Ann."
  expect explained(plan) == ["Host: Cy, whose worst round trip is 40ms. Ann's is 400ms."]
  expect Cast { names }.announce(plan_without(0, first_players(3)), 0) is none
}
