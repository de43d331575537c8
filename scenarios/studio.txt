# Everyone reaches the host, but not everyone reaches each other.
players Ann Bo Cy Dee Eli Fay Gus Hana
host Ann
delay * - * 40ms
delay Cy - * 25ms

at 2s cut Gus - Hana
at 2s cut Dee,Eli > Bo
run 10s
