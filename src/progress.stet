// Notices links that are still coming up. A pair takes three trips to connect: one to hear each
// other, one to learn of that, and one to report it. On a slow link, those add up to longer than a
// dead link is given, so each step forward has to earn the pair more time.
import ./group { Group, max_players }
import ./links { Link, Reports }

// How far one end of a link has come, and when it last took a step forward.
data LinkEnd { stage: Int, advanced: Duration }

// By reporter, and then by peer. An end that has never been reported is none.
pub type Progress {
  ends: [[LinkEnd?; max_players]; max_players] = [[none; max_players]; max_players],
}

pub fn Progress.new() -> Progress { Progress {} }

// An end's first report counts as a step forward, whatever it says, since every link starts silent.
pub fn Progress.observe(edit self, reports: Reports, now: Duration) {
  for reporter in 0..max_players {
    report = reports.by_player[reporter] else continue
    for peer in 0..max_players {
      stage = stage_of(report[peer])
      edit end = @ends[reporter][peer]
      advanced = if end is some(known) and stage <= known.stage { known.advanced } else { now }
      end = LinkEnd { stage, advanced }
    }
  }
}

// Whether two of `members` who don't connect yet have taken a step forward after `time`.
pub fn Progress.has_advanced(self, members: Group, reports: Reports, time: Duration) -> Bool {
  for a in 0..max_players {
    for b in 0..max_players {
      is_apart = a != b and members.has(a) and members.has(b) and reports.delay(a, b) is none
      if is_apart and @ends[a][b] is some(end) and end.advanced > time { return true }
    }
  }

  false
}

table stage_of(link: Link) -> Int {
  :silent     => 0
  :one_way    => 1
  :two_way(_) => 2
}
