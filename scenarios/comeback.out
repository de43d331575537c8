  0.000s  Session 1: Ann, Bo, Cy and Dee. Host: Ann.
  0.000s  * join Ann
  2.000s  * cut Ann - *
  4.981s  Bo opens ballot Bo-1 for session 2.
  4.989s  Cy opens ballot Cy-1 for session 2.
  5.189s  Cy proposes session 2, without Ann.
  5.301s  Session 2 is ratified: Dee counts 3 of 4 votes in ballot Cy-1.
            Voted: Bo, Cy and Dee.
            Staying: Bo, Cy and Dee.
            Host: Bo, whose worst round trip is 40ms. Cy's is the same, but Bo joined first.
            Ann leaves: the proposer had no recent link report from Ann.
 10.000s  * heal Ann - *
 10.028s  Ann finds out from Dee, and leaves.
 11.000s  * join Ivy
 15.381s  Bo opens ballot Bo-1 for session 3.
 15.389s  Cy opens ballot Cy-1 for session 3.
 15.589s  Cy proposes session 3, with Ann and Ivy.
 15.609s  Session 3 is ratified: Bo counts 2 of 3 votes in ballot Cy-1.
            Voted: Bo and Cy.
            Staying: Bo, Cy and Dee.
            Joining: Ann and Ivy.
            Host: Bo, whose worst round trip is 40ms. Cy's is the same, but Bo joined first.
 15.701s  Ann finds out from Bo, and joins.
 15.701s  Ivy finds out from Bo, and joins.
 20.000s  * cut Ann - Dee
 23.008s  Dee opens ballot Dee-1 for session 4.
 23.027s  Ann opens ballot Ann-1 for session 4.
 23.108s  Dee proposes session 4, without Ann.
 23.171s  Session 4 is ratified: Ann counts 3 of 5 votes in ballot Dee-1.
            Voted: Ann, Dee and Ivy.
            Staying: Bo, Cy, Dee and Ivy.
            Host: Bo, whose worst round trip is 40ms. Cy's is the same, but Bo joined first.
            Ann leaves: Ann has no link with Dee.
              A group with Ann is just as large, but the tie goes to Dee, who joined earlier.
 23.171s  Ann finds out by counting the votes, and leaves.
 30.000s  The run ends.
            Ann: waiting to join, not connected with Dee.
            Bo, Cy, Dee and Ivy: playing in session 4, hosted by Bo.
