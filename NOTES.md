# Notes

## Rules that must always hold
1. One session number never has two different rosters or hosts, on any console. So a plan that may
   have been ratified is never replaced.
2. Nobody is removed or gets a seat until more than half of the old session has voted for that group
   and host.
3. Everyone who stays can hear the vote, and every pair in the new group connects both ways, by the
   agreed reports.
4. No larger group of such old members could have stayed, and a tie favors the longer-standing
   players. So no plan removes a member to make room for askers.
5. Nobody in a ratified group has a lower worst-case delay than its host, by the agreed reports.
6. Nobody, not even a newcomer, is removed from a session whose links have all kept working. When
   links stay broken and a majority can still pass messages around, the session moves on.
7. Everyone who is removed gets a reason, which is true of the agreed reports.
8. Only ready askers join, and no larger set of them could have.
9. An asker never votes, proposes, counts toward a majority, or carries members' reports or votes.
10. Unless somebody leaves or joins, hosting never moves for less than the `rehost` margin by the
    reports, or for a spike of 2s on otherwise quick links. A link that's cut as the spike ends, or
    has heavy loss, doesn't count as one. Without a margin, hosting doesn't move at all.
11. While the players stay the same and the reported delays are steady, hosting moves once at most.
12. A change of host leaves everyone their seat and their standing.
13. Lasting cuts that come together, once everyone has connected, leave the same players as on quick
    links, even if one link or all of one player's links have a steady delay of up to 2.8s.
14. A plan that no majority has voted for is never carried out once all the members have since been
    connected for 5s on quick links that lose nothing. Votes for one plan in different ballots add
    up to a majority, since nobody can tell that such a plan wasn't ratified.

## Other rules
- Each hop of a route goes by the listener's report alone. So a member with no recent report isn't a
  route, even if others still report links to it.
- Whoever joins or comes back stands behind everyone who stayed. Askers, and those who join
  together, rank in the order of the `players` and `guests` lines.
- An asker is ready once the proposer's reports have shown it connected with each player who stays
  for 3s on end. That can include time before it was removed, but it's never ready before it asks.
- A plan that only admits waits until some asker has been ready for 2s. One that removes somebody
  waits by the members' links alone, and takes in whoever is ready.
- An asker that never takes its seat gets no `finds out` line. Both sessions are still explained.
- A console that's alone in its session counts its own vote when the next packet arrives.
- A guest listens before it asks, so it may know of later sessions than the first.
- A leaver who has a report and can't hear the vote is told so, in place of the comparison of
  groups, even if it would have left anyway. Its broken links are still named first.
- Of two equally large groups, the one wins that has the longest-standing player who is in only one
  of them.
- A delay is the slower of a pair's two round trips. A tie for host goes to the longer-standing
  player.
- The new group may be a minority of the old one, down to one player.
- A slow host is replaced once the proposer's reports have shown it at least the margin above the
  lowest for 3s on end, whoever was lowest. They have to show it still, with every pair connected,
  when the plan is proposed. The 3s start again with each session.
- A ballot that was opened before those 3s were up can only change the host if no round trip is over
  600ms, and no member has missed a packet in the last 1s. Otherwise its owner opens a new one.
- A member with a broken link doesn't count as the lowest. The host is judged by the links that it
  still has.
- A change of host takes in no askers. They join when they would have, and the host is chosen again.
- A console drops a plan if it has seen every pair connected 3s or more after it first knew of the
  plan, and knows that no majority can have voted for it. The story doesn't mention that. Any other
  plan that has a vote may be finished by any later ballot, on its old reports.
- Without a majority, as in an even split or a broken pair, nobody is removed and the session waits.
  A console's majority has to both hear it and be heard by it, by any route.
- A player whose report hasn't been renewed for 1s, by any route, can't be in the new group.
- No plan is proposed while two members who don't connect came apart in the last 2s, or came a step
  closer in the last 3s. The steps are an end's first report, hearing the peer, learning that it's
  heard, and joining the session.
- If the last round trip that was measured between any two members is over 600ms, a removal waits
  longer: by three times the slowest, and by 9s at most. That's added to a pair's 2s apart, to the
  10s of flapping, and to the time that each of its ballots gets.
- In a run shorter than 1s, every player ends as playing in session 1, since no link is down yet.
- Any packet ends a link's silence, even one that a newer packet has overtaken.
- On quick links, of up to 300ms each way, a single outage of up to 2s removes nobody.
- Until a packet arrives, no console can tell a slow link from a cut one, so rule 6 has an edge at
  about 3s each way, which is what a cut link gets. A link is working if it has a steady delay of up
  to 2.8s, or if its delay varies and every packet arrives within 1.3s. One that takes 3.5s is
  treated as cut. In between, it depends on the consoles' timing and the other links.
- If flapping links put off a plan for 10s, in that way or by changing the best group, it's
  proposed as soon as the best group is as large as any in the last 10s. If some pair has been apart
  for 5s on end, it mustn't lose a tie to one of those either. Time without a majority doesn't count
  toward the 10s, and they only start again if the majority is gone for 10s on end.
- Brief faults on different links add up, if they overlap for 10s so that the session is never
  whole. Whoever's link is down at that moment can be removed, even if it's only down for 2s. Heavy
  loss does the same: eight players usually lose somebody within a minute at 70%, but not at 60%.
- A ballot gets 2s before a console outbids it, and 2s more for each that the console has opened.
  Ballots that only admit or change the host are counted apart from those that remove.
- `propose` opens a ballot, but its plan still waits as any other does.
- A player who is about to be removed votes, and may be the proposer. One who has left, and isn't
  asking, only passes on the ratified sessions.
- Reports can lag on slow links, so a reason may name only one direction of a link that's cut both
  ways.
- Only ASCII white space separates words or comes before a comment. A no-break space is part of its
  word.
- Names that only look alike are different players, and a run can be of any length.
- `heal` only undoes `cut`. No step affects the packets that are already on their way.
