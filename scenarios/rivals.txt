# Two rosters are proposed for session 2. Ann's gets only two votes before the network splits, and
# the other three consoles ratify their own.
players Ann Bo Cy Dee Eli
at 1s cut Dee - Eli
at 3s propose Ann
at 4s cut Ann,Bo - Cy,Dee,Eli
at 9s heal Ann,Bo - *
run 12s
