// Tells one console how long to let a session's highest ballot run before it opens another.

// A ballot gets this long before it's outbid, and this much more for each that the console has
// already opened, so that rivals on slow links eventually leave one of them time to win.
const ballot_time = 2s

// What a console calls a vote for. A removal also takes in any askers who are ready.
pub type Goal = remove | admit | change_host

pub type Pacer {
  // When the highest ballot was first seen, or was given its plan by this console.
  pub readonly ballot_since: Duration? = none,
  removing_ballots: Int = 0,  // Those that it has opened in this spell of trouble.
  other_ballots: Int = 0,     // Those that it has opened in this session, to remove nobody.
}

pub fn Pacer.new() -> Pacer { Pacer {} }

pub fn Pacer.restart_clock(edit self, now: Duration) { @ballot_since = now }

pub fn Pacer.count_ballot(edit self, goal: Goal) {
  match goal {
    :remove => @removing_ballots += 1
    :admit | :change_host => @other_ballots += 1
  }
}

pub fn Pacer.forget_removals(edit self) { @removing_ballots = 0 }

// `lag` is how much longer the news of a failure takes than on quick links. Only a removal waits
// for that.
pub fn Pacer.is_ballot_running(self, goal: Goal, lag: Duration, now: Duration) -> Bool {
  allowed = match goal {
    :remove => ballot_time * (@removing_ballots + 1) + lag
    :admit | :change_host => ballot_time * (@other_ballots + 1)
  }

  @ballot_since is some(since) and now - since < allowed
}
