# Ann is cut off for a while, and comes back along with a guest. She then stands behind those who
# stayed, so she loses a tie that she would once have won.
players Ann Bo Cy Dee
guests Ivy
join Ann
at 2s cut Ann - *
at 10s heal Ann - *
at 11s join Ivy
at 20s cut Ann - Dee
run 30s
