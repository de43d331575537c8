# Ann drops out just after proposing a plan. The others can't tell whether that was ratified, so
# they have to finish it, although it keeps Ann. It takes a further session to remove Ann.
players Ann Bo Cy Dee Eli
at 1s cut Dee - Eli
at 3s propose Ann
at 4s cut Ann,Bo,Eli - Cy,Dee,Eli
at 5s cut Ann - Bo
at 6s propose Cy
at 7s heal Bo - Cy,Dee
run 15s
