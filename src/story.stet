// Tells what happened in a simulation, and where each console ended up.
import ./election { Ballot, Ratification, proposer_of, round_of }
import ./group { Group, Player, nobody }
import ./node { Event, Node }
import ./plan { Plan }
import ./scenario { Scenario }
import ./simulation { Outcome }
import ./wording { Cast }

const time_width = 8

type Story {
  cast: Cast,
  first_host: Player,
  plans: List<Plan> = [],  // Those that have been ratified so far.
  seated: Set<Player>,     // Those who have a seat, as far as they know.
  text: Text = "",
}

pub fn tell(scenario: Scenario, outcome: Outcome) -> Text {
  names = scenario.names()
  cast = Cast { names }
  var story = Story {
    cast,
    first_host: scenario.host,
    seated: Set.of(scenario.founders().players()),
  }

  story.add(
    0s,
    "Session 1: {cast.list(scenario.founders().players())}. Host: {cast.name(scenario.host)}.",
  )
  for entry in outcome.timeline {
    match entry.what {
      :step(text) => story.add(entry.time, "* {text}")
      :event(player, event) => story.add_event(entry.time, player, event)
    }
  }

  story.add(scenario.length, "The run ends.")
  everyone = Group.matching(player => player < names.size).players()
  for ending, players in everyone.group_by(
    player => story.ending(outcome.nodes[player], scenario)
  ) {
    story.add_detail("{cast.list(players)}: {ending}.")
  }

  story.text
}

fn Story.add(edit self, time: Duration, line: Str) {
  stamp = "{time.ms() / 1000}.{(time.ms() % 1000).zero_pad(3)}s"
  @text.add("{stamp.pad_start(time_width)}  {line}\n")
}

fn Story.add_detail(edit self, line: Str) { @text.add("{" ".repeat(time_width)}    {line}\n") }

fn Story.add_event(edit self, time: Duration, player: Player, event: Event) {
  name = @cast.name(player)
  match event {
    :opened(session, ballot) =>
      @add(time, "{name} opens ballot {@label(ballot)} for session {session}.")
    :proposed(session, vote, taken_from) => {
      verb = if taken_from is some(earlier) {
        "takes over {@label(earlier)}'s plan for"
      } else {
        "proposes"
      }

      @add(time, "{name} {verb} session {session}, {@cast.summarize(vote.plan)}.")
    }
    :ratified(session, won) => {
      // Others count the same votes later, which isn't news. A different plan is proved never to
      // win, but the story mustn't be what hides one.
      if session > @latest_session() {
        @plans.push(won.vote.plan)
        @add_ratification(time, player, session, "ratified", won)
      } else if won.vote.plan != @plan_of(session) {
        @add_ratification(time, player, session, "ratified AGAIN, differently", won)
      }

      @add_seat_change(time, player, session, "by counting the votes")
    }
    :learned(session, from) => @add_seat_change(time, player, session, "from {@cast.name(from)}")
  }
}

fn Story.add_ratification(
  edit self,
  time: Duration,
  counter: Player,
  session: Int,
  verdict: Str,
  won: Ratification,
) {
  plan = won.vote.plan
  votes = "{won.voters.size()} of {plan.previous.size()} votes in ballot {@label(won.vote.ballot)}"
  @add(time, "Session {session} is {verdict}: {@cast.name(counter)} counts {votes}.")
  @add_detail("Voted: {@cast.list(won.voters.players())}.")
  if @cast.announce(plan, @host_of(session - 1)) is some(news) { @add(time, news) }
  for line in @cast.explain(plan) { @add_detail(line) }
}

// Adds a line if the news of `session` is that the player has joined or left.
fn Story.add_seat_change(edit self, time: Duration, player: Player, session: Int, how: Str) {
  has_seat = @plan_of(session).members.has(player)
  if has_seat == @seated.has(player) { return }
  if has_seat { @seated.add(player) } else { @seated.swap_remove(player) }
  @add(
    time,
    "{@cast.name(player)} finds out {how}, and {if has_seat { "joins" } else { "leaves" }}.",
  )
}

fn Story.ending(self, console: Node, scenario: Scenario) -> Text {
  session = console.membership.session()
  state = match console.shown_status(scenario.length) {
    :left => return "left"
    :never_asked => return "never asked to join"
    :waiting(unlinked) if unlinked == nobody => "waiting to join, with no decision yet"
    :waiting(unlinked) =>
      "waiting to join, not connected with {@cast.list(unlinked.players(), "or")}"
    :playing => "playing in session {session}, hosted by {@cast.name(console.host())}"
    :deciding => "in session {session}, with broken links and no decision yet"
    :no_majority => "stuck in session {session}, hearing from no majority"
    :unheard => "stuck in session {session}, heard by no majority"
  }

  if session == @latest_session() { return state }
  is_removed = not @plan_of(@latest_session()).members.has(console.membership.election.me)
  if is_removed and not console.is_asking() {
    "{state}, and unaware of being removed"
  } else {
    "{state}, and unaware of session {session + 1}"
  }
}

fn Story.latest_session(self) -> Int { @plans.size + 1 }

// Session 1 has no plan.
fn Story.plan_of(self, session: Int) -> read Plan { @plans[session - 2] }

fn Story.host_of(self, session: Int) -> Player {
  if session == 1 { @first_host } else { @plan_of(session).host }
}

fn Story.label(self, ballot: Ballot) -> Text {
  "{@cast.name(proposer_of(ballot))}-{round_of(ballot)}"
}
