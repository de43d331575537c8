  0.000s  Session 1: Ann, Bo, Cy, Dee and Eli. Host: Ann.
  1.000s  * cut Dee - Eli
  3.000s  * propose Ann
  3.000s  Ann opens ballot Ann-1 for session 2.
  4.000s  * cut Ann,Bo,Eli - Cy,Dee,Eli
  4.027s  Ann proposes session 2, without Eli.
  5.000s  * cut Ann - Bo
  6.000s  * propose Cy
  6.000s  Cy opens ballot Cy-2 for session 2.
  7.000s  * heal Bo - Cy,Dee
  9.381s  Bo opens ballot Bo-3 for session 2.
  9.389s  Cy takes over Ann-1's plan for session 2, without Eli.
  9.581s  Bo takes over Cy-2's plan for session 2, without Eli.
  9.628s  Session 2 is ratified: Cy counts 3 of 5 votes in ballot Bo-3.
            Voted: Bo, Cy and Dee.
            Staying: Ann, Bo, Cy and Dee.
            Host: Ann, whose worst round trip is 40ms. Bo's is the same, but Ann joined first.
            Eli leaves: Eli has no link with Dee.
              A group with Eli is just as large, but the tie goes to Dee, who joined earlier.
 11.689s  Cy opens ballot Cy-1 for session 3.
 11.889s  Cy proposes session 3, without Ann.
 12.001s  Session 3 is ratified: Dee counts 3 of 4 votes in ballot Cy-1.
            Voted: Bo, Cy and Dee.
            Staying: Bo, Cy and Dee.
            Host: Bo, whose worst round trip is 40ms. Cy's is the same, but Bo joined first.
            Ann leaves: the proposer had no recent link report from Ann.
 15.000s  The run ends.
            Ann and Eli: stuck in session 1, hearing from no majority, and unaware of being removed.
            Bo, Cy and Dee: playing in session 3, hosted by Bo.
