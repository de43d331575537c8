# Ann rides out a spike of 2s. When her link to Bo turns slow for good, Cy takes over as host.
players Ann Bo Cy Dee
rehost 100ms
at 2s delay Ann - Bo 200ms
at 4s delay Ann - Bo 20ms
at 10s delay Ann - Bo 200ms
run 30s
