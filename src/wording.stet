// Puts a ratified plan into words: who stays or joins, why the host was picked, and why each player
// leaves.
import ./departure { Faults, faults_of, reason_for }
import ./group { Group, Player, nobody }
import ./plan { Plan, worst_delay }

// The players' names.
pub data Cast { names: [Text] }

pub fn Cast.name(self, player: Player) -> Str { @names[player] }

// Returns "Ann", "Ann and Bo" or "Ann, Bo and Cy".
pub fn Cast.list(self, players: [Player], conjunction: Str = "and") -> Text {
  names = players.map(player => @name(player))
  if names.size <= 1 { return names.join("") }
  "{names[..names.size - 1].join(", ")} {conjunction} {names[names.size - 1]}"
}

// Returns "with Ivy", "without Bo or Cy", "with Ivy, without Bo or Cy" or "to make Cy the host".
pub fn Cast.summarize(self, plan: Plan) -> Text {
  if plan.keeps_roster() { return "to make {@name(plan.host)} the host" }
  var changes = List<Text>()
  if plan.joining != nobody { changes.push("with {@list(plan.joining.players())}") }
  if plan.staying != plan.previous { changes.push("without {@list(plan.leavers(), "or")}") }
  changes.join(", ")
}

// Returns the line that goes above a plan's explanation. Only a change of host has one.
pub fn Cast.announce(self, plan: Plan, old_host: Player) -> Text? {
  if not plan.keeps_roster() { return none }
  "{@name(plan.host)} takes over as host from {@name(old_host)}."
}

pub fn Cast.explain(self, plan: Plan) -> List<Text> {
  if plan.keeps_roster() { return [@explain_host(plan)] }
  var lines: List<Text> = ["Staying: {@list(plan.staying.players())}."]
  if plan.joining != nobody { lines.push("Joining: {@list(plan.joining.players())}.") }
  lines.push(@explain_host(plan))
  for leaver in plan.leavers() { lines.append(@explain_departure(leaver, plan)) }
  lines
}

fn Cast.explain_host(self, plan: Plan) -> Text {
  runner_up = plan.runner_up() else return "Host: {@name(plan.host)}, who is alone."
  best = worst_delay(plan.host, plan.members, plan.reports)
  next_best = worst_delay(runner_up, plan.members, plan.reports)
  comparison = if next_best == best {
    "is the same, but {@name(plan.host)} joined first"
  } else {
    "is {next_best}"
  }

  "Host: {@name(plan.host)}, whose worst round trip is {best}. {@name(runner_up)}'s {comparison}."
}

fn Cast.explain_departure(self, leaver: Player, plan: Plan) -> List<Text> {
  name = @name(leaver)
  (blockers, verdict) = match reason_for(leaver, plan) {
    :no_report => return ["{name} leaves: the proposer had no recent link report from {name}."]
    :broken_links(peers, alternative) => (peers, @compare(leaver, alternative, plan))
    :cannot_hear_vote(peers) => (peers, "{name} can't hear the vote, by any route.")
  }

  faults = faults_of(leaver, blockers, plan.reports)
  ["{name} leaves: {@describe_faults(leaver, faults)}.", "  {verdict}"]
}

fn Cast.describe_faults(self, leaver: Player, faults: Faults) -> Text {
  var clauses = List<Text>()
  for (fault, peers) in [
    ("has no link with", faults.both_ways),
    ("can't hear", faults.inbound),
    ("isn't heard by", faults.outbound),
  ] {
    if peers.size() > 0 {
      clauses.push("{@name(leaver)} {fault} {@list(peers.players(), "or")}")
    }
  }

  clauses.join("; ")
}

fn Cast.compare(self, leaver: Player, alternative: Group, plan: Plan) -> Text {
  name = @name(leaver)
  size = alternative.size()
  staying = plan.staying.size()
  if size < staying {
    chosen = if plan.joining == nobody { "this one has {staying}" } else { "{staying} stay" }
    return "The largest group with {name} has {size}, and {chosen}."
  }

  displaced = Group.matching(player => plan.staying.has(player) and not alternative.has(player))
  senior = plan.standing.most_senior(displaced)
    else panic("two groups of one size that differ each have a player of their own")

  "A group with {name} is just as large, but the tie goes to {@name(senior)}, who joined earlier."
}
