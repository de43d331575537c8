# Neither half has a majority, so nobody is removed until Eli's links to the first half come back.
players Ann Bo Cy Dee Eli Fay Gus Hana
loss * - * 10%
jitter * - * 15ms
at 2s cut Ann,Bo,Cy,Dee - Eli,Fay,Gus,Hana
at 12s heal Eli - *
run 20s
