# Notes

## Rules that must always hold
1. One session number never has two different rosters or hosts, on any console. So a plan that may
   have been ratified is never replaced.
2. Nobody is removed or gets a seat until more than half of the old session has voted for that group
   and host.
3. Everyone who stays can hear the vote, and every pair in the new group connects both ways, by the
   agreed reports.
4. No larger group of such old members could have stayed, and a tie favors the longer-standing
   players. So no plan removes a member to make room for askers.
5. Nobody in a ratified group has a lower worst-case delay than its host, by the agreed reports.
6. Nobody, not even a newcomer, is removed from a session whose links have all kept working. When
   links stay broken and a majority can still pass messages around, the session moves on.
7. Everyone who is removed gets a reason, which is true of the agreed reports.
8. Only ready askers join, and no larger set of them could have.
9. An asker never votes, proposes, counts toward a majority, or carries members' reports or votes.
10. Unless somebody leaves or joins, hosting never moves for less than the `rehost` margin by the
    reports, or for a spike of 2s on otherwise quick links. A link that's cut as the spike ends, or
    has heavy loss, doesn't count as one. Without a margin, hosting doesn't move at all.
11. While the players stay the same and the reported delays are steady, hosting moves once at most.
12. A change of host leaves everyone their seat and their standing.
13. Lasting cuts that come together, once everyone has connected, leave the same players as on quick
    links, even if one link or all of one player's links have a steady delay of up to 2.8s.
14. A plan that no majority has voted for is never carried out once all the members have since been
    connected for 5s on quick links that lose nothing. Votes for one plan in different ballots add
    up to a majority, since nobody can tell that such a plan wasn't ratified.

## Other rules
These add to what README.md says.

### Links and reports
- A pair's delay is the slower of its two round trips.
- Any packet ends a link's silence, even one that a newer packet has overtaken.
- A link works, for rule 6, if it has a steady delay of up to 2.8s, if every packet arrives within
  1.3s, or if it's quick and has a single outage of up to 2s. Between those and 3.5s, it depends on
  the consoles' timing and the other links.
- A player whose report hasn't been renewed for 1s, by any route, can't be in the new group. Nor is
  that player a route for the vote, since each hop goes by its listener's report alone.

### Removing
- The new group may be a minority of the old one, down to one player. Of two equally large groups,
  the one wins that has the longest-standing player who is in only one of them.
- A console's majority has to both hear it and be heard by it, by any route. Without one, nobody is
  removed and the session waits.
- A removal waits while two members who don't connect came apart in the last 2s, or came a step
  closer in the last 3s. The steps are an end's first report, hearing the peer, learning that it's
  heard, and joining the session. Only the members' links count, and not the askers'.
- If flapping links put off a removal for 10s, it's proposed as soon as the best group is as large
  as any in the last 10s. If some pair has been apart for 5s on end, it mustn't lose a tie to one of
  those either. Whoever's link is down at that moment can be removed, however brief the fault, so
  eight players usually lose somebody within a minute at 70% loss, though not at 60%. Time without a
  majority doesn't count toward the 10s, which only start again if it's gone for 10s on end.
- If the last round trip that was measured between any two members is over 600ms, a removal waits
  longer: by three times the slowest, and by 9s at most. That's added to a pair's 2s apart, to the
  10s of flapping, and to the time that each of its ballots gets.

### Joining
- Askers, and those who join together, rank in the order of the `players` and `guests` lines.
- An asker's 3s go by the proposer's reports. They can include time before it was removed, but it's
  never ready before it asks.
- A guest listens before it asks, so it may know of later sessions than the first. A player who has
  left, and isn't asking, only passes on the ratified sessions.

### Replacing a slow host
- The 3s run on whoever is the lowest, and start again with each session. The host has to be slow
  still, with every pair connected, when the plan is proposed.
- A member with a broken link doesn't count as the lowest. The host is judged by the links that it
  still has.
- A ballot that was opened before the 3s were up can only change the host if no round trip is over
  600ms, and no member has missed a packet in the last 1s. Otherwise its owner opens a new one.
- A change of host takes in no askers.

### Voting
- A player who is about to be removed votes, and may be the proposer. A console that's alone in its
  session counts its own vote when the next packet arrives.
- A ballot gets 2s before a console outbids it, and 2s more for each that the console has opened.
  Ballots that only admit or change the host are counted apart from those that remove.
- `propose` opens a ballot, but its plan still waits as any other does.
- A console silently drops a plan if it has seen every pair connected 3s or more after it first knew
  of the plan, and knows that no majority can have voted for it. Any other plan that has a vote may
  be finished by any later ballot, on its old reports.

### The scenario and the story
- Only ASCII white space separates words or comes before a comment, so a no-break space is part of
  its word. Names that only look alike are different players.
- `heal` only undoes `cut`. No step affects the packets that are already on their way.
- A run can be of any length. If it's under 1s, every player ends as playing in session 1, since no
  link is down yet.
- A leaver who has a report and can't hear the vote is told so, after its broken links and in place
  of the comparison of groups, even if it would have left anyway.
- Reports can lag on slow links, so a reason may name only one direction of a link that's cut both
  ways.
- An asker that never takes its seat gets no `finds out` line. Both sessions are still explained.
