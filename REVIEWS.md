# Reviews

## 2027-01-08, of 814cc00
A slash separates a scenario's lines. The seed is 1 unless another is given.

**Tried, with nothing found:** the ticket's worded cases. Odd names, times, margins, seeds, line
endings and files, and a full disk. 100,000 steps, and runs of 6h. The time that a move takes, on
links of up to 2.5s. 12,000 drawn storms of every step, after which everyone was playing in one
session, under a host within the margin. The bugs came from about 200,000 drawn spikes, and short
faults that were followed by a quiet minute.

### Bugs
**1. A change of host that was dropped long ago is carried out, so hosting moves for no gain, and
then again.**

    players A B C / host B / rehost 100ms / at 2s delay A - B 80ms / at 5.4s delay A - B 20ms /
    at 60s delay B - C 200ms / run 70s

- Right: one move, from B to A. From 60s the delays are steady, and the worst round trips are 40ms
  for A, and 400ms for B and C. The ticket and rules 10 and 11 allow one move, to the lowest, and
  none for less than the margin.
- Seen: at 63.409s, `C takes over as host from B.`, with `Host: C, whose worst round trip is 40ms.
  A's is 160ms.` Those were the figures at 5s. At 66.547s, `A takes over as host from C.` That
  happens with 100 of the first 1,000 seeds, on quick links with no cut or loss.
- With `at 60s cut C - *` as the last step, hosting goes to C at 63.147s, when nobody has heard from
  C for 3s. C's removal waits until 65.301s.
- NOTES.md does say that a plan may be finished late. But rules 10 and 11 make no exception for it,
  and the open question says that a second move takes a change around the vote, or very slow links.
  Here every console has had the right reports for about 3s.

**2. A 2s spike moves hosting on quick links with moderate loss, if a ballot was opened earlier.**

    players A B C / rehost 50ms / delay * - * 300ms / loss * - * 20% /
    at 2s delay A - B 350ms / at 4.7s delay A - B 300ms /
    at 30s delay A - B 350ms / at 32s delay A - B 300ms / run 40s        (--seed 12)

- Right: no move for the spike at 30s, by rule 10. NOTES.md only excepts a link that's cut as the
  spike ends, or that loses about half of its packets.
- Seen: at 33.747s, `C takes over as host from A.`, though all three are equal again. It's rare: 23
  of 3,000 seeds. With `at 3s propose B` in place of the first slow spell and the spike at 10s, it's
  33 of 3,000, and 3 of 3,000 at 10% loss. I never saw it there without the earlier ballot, or on
  any links without loss or a cut.

### For the owner to decide
README.md or NOTES.md names each of these, and each can hurt a player.

1. **May a slow host cost a player their seat?** The ticket says that everyone keeps theirs. Here the
   vote to replace A finishes a removal from 5s. So at 63.309s `C leaves: C has no link with B`,
   though that link has worked for 58s, and A still hosts. Without the `rehost` line, all three play
   on. It happens with 267 of 1,000 seeds.

       players A B C / rehost 100ms / delay C - A 60ms / at 2s cut B - C / at 5100ms heal B - C /
       at 60s delay A - C 200ms / run 90s

2. **May askers who have gone be let in, and leave the session stuck?** Here the vote to replace A
   seats three guests who were cut off 58s before. A, B and C, whose links all work, are then three
   of six, and end `stuck in session 2`. It happens with 17 of 1,000 seeds.

       players A B C / guests D E F / rehost 100ms / delay B - C 60ms / at 1s join * /
       at 5.5s cut D,E,F - * / at 60s delay A - B 200ms / run 90s        (--seed 67)

   It needs no old plan if they go just before the vote. This ended the same way with all 200 seeds:

       players A B C / guests D E F / at 1s join * / at 6.1s cut D,E,F - * / run 60s

3. **May one player's link, failing during the vote, end the game for the other two?** Here A and C
   still connect. But C leaves, B never hears of it, and A and B are both stuck.

       players A B C / at 2s cut B - C / at 5.19s cut * > B / run 30s

4. **Are the two exceptions in NOTES.md's first open question acceptable?** Both happen. In the first
   of these, hosting moves twice after the last change. In the second, a 2s spike moves it.

       players A B C D / rehost 100ms / at 2s delay A - B 200ms / at 5.3s delay C - B 200ms / run 20s

       players A B C / rehost 50ms / delay * - * 300ms / at 3s propose B /
       at 10s delay A - B 350ms / at 12s delay A - B 300ms / at 12s cut A - B /
       at 13s heal A - B / run 20s        (--seed 8)

Two costs showed only on input that a user is unlikely to have. With eight players, `rehost 1ms`,
200ms of jitter and 30% loss, 6h takes 18s and 12h takes 56s. And `delay A - * 1h / run 1h` takes
1.8 GB.

## 2027-01-08, of d4fff07
The code is the same as above. This review looked mostly at removing and joining, without `rehost`.

**Tried, with nothing found:** 5,800 drawn scenarios print just what the builds from before `rehost`
and `join` did. Staggered joins on steady links of up to 2.8s, delays that swing by 1.3s, and 2s
outages and healing splits with a ballot already open, none of which removed anybody. An outage, or
loss of up to 50%, during another player's removal. A join during a change of host. `join *` on
links that don't change, which always came to rest. A one-way ring, keywords as names, and a
scenario that's linked, piped, doubled or cut short. What follows came from comparing about 50,000
drawn cuts with the best group on the real links, and from drawn flapping and heavy loss.

### Bugs
**1. One lasting fault beside a slow link removes the wrong player, and can leave nobody playing.**

    players A B C / delay A - B 2.5s / at 20s cut * > B

- Right: B leaves, since it hears nobody, and A and C play on. That's what happens with a delay of
  2s, or with the cut at the start. NOTES.md counts a steady 2.5s as a working link. README.md says
  that the chosen group finds out and plays on when a minority can't hear the rest. It excepts a link
  that fails after the reports were written, but this cut comes 3.3s before the plan.
- Seen: at 23.309s, `Staying: A and B.` and `C leaves: C isn't heard by B.` B never finds out, and
  both A and B end up `stuck`. It's the same with each of the first 200 seeds, and with 33 of 100 at
  2.2s. Unlike in question 3 above, no step happens during the vote.

A link of 1.3s is enough to cost a player their seat:

    players A B C D / delay D - * 1.3s / at 20s cut B > C,D

- Right: only B leaves. A, C and D are the largest group, and no link among them ever fails. That's
  what happens with a delay of 1s, or with the cut at the start.
- Seen: C is removed at 23.347s, as `the tie goes to B`, and then D in session 3. So only A and B
  play. It's the same with each of the first 200 seeds, and with 99 of 100 at 1.2s.

No claim rules these out, since the claims go by a plan's own reports. But README.md's warning about
slow links only names a 2s outage and a healing split.

### For the owner to decide
NOTES.md allows both of these, though it doesn't say how far they go.

1. **May the plan that's forced after 10s of flapping remove nearly everyone?** Here one link is
   dead, and there are six outages of 2s. At 20.109s, just after the last has healed, G proposes a
   session of B alone. Seven players leave, though all but H could have played on. With 168 of 200
   seeds, three or more leave. Without the dead link, nobody does.

       players A B C D E F G H / at 2s loss G - H 100% /
       at 3s cut * - * / at 5s heal * - * / at 6s cut * - * / at 8s heal * - * /
       at 9s cut * - * / at 11s heal * - * / at 12s cut * - * / at 14s heal * - * /
       at 15s cut * - * / at 17s heal * - * / at 18s cut * - * / at 20s heal * - *

2. **May a long-standing player with a bad connection push the others out, one at a time?** Here B,
   C and D connect perfectly. C leaves at 50s and B at 310s, each on a tie with A, who goes on
   hosting. One of the three is removed with 80 of 200 seeds, and with 10, A ends up alone.

       players A B C D / at 1s loss A - * 85% / run 10m
