  0.000s  Session 1: Ann, Bo, Cy and Dee. Host: Ann.
  2.000s  * delay Ann - Bo 200ms
  4.000s  * delay Ann - Bo 20ms
 10.000s  * delay Ann - Bo 200ms
 13.281s  Bo opens ballot Bo-1 for session 2.
 13.327s  Ann opens ballot Ann-1 for session 2.
 13.481s  Bo proposes session 2, to make Cy the host.
 13.528s  Session 2 is ratified: Ann counts 3 of 4 votes in ballot Bo-1.
            Voted: Ann, Bo and Dee.
 13.528s  Cy takes over as host from Ann.
            Host: Cy, whose worst round trip is 40ms. Dee's is the same, but Cy joined first.
 30.000s  The run ends.
            Ann, Bo, Cy and Dee: playing in session 2, hosted by Cy.
