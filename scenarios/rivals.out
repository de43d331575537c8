  0.000s  Session 1: Ann, Bo, Cy, Dee and Eli. Host: Ann.
  1.000s  * cut Dee - Eli
  3.000s  * propose Ann
  3.000s  Ann opens ballot Ann-1 for session 2.
  4.000s  * cut Ann,Bo - Cy,Dee,Eli
  4.027s  Ann proposes session 2, without Eli.
  7.008s  Dee opens ballot Dee-2 for session 2.
  7.051s  Eli opens ballot Eli-2 for session 2.
  7.351s  Eli proposes session 2, without Ann, Bo or Eli.
  7.409s  Session 2 is ratified: Dee counts 3 of 5 votes in ballot Eli-2.
            Voted: Cy, Dee and Eli.
            Staying: Cy and Dee.
            Host: Cy, whose worst round trip is 40ms. Dee's is the same, but Cy joined first.
            Ann leaves: the proposer had no recent link report from Ann.
            Bo leaves: the proposer had no recent link report from Bo.
            Eli leaves: Eli has no link with Dee.
              A group with Eli is just as large, but the tie goes to Dee, who joined earlier.
  7.609s  Eli finds out from Cy, and leaves.
  9.000s  * heal Ann,Bo - *
  9.028s  Ann finds out from Dee, and leaves.
  9.028s  Bo finds out from Dee, and leaves.
 12.000s  The run ends.
            Ann, Bo and Eli: left.
            Cy and Dee: playing in session 2, hosted by Cy.
