  0.000s  Session 1: Ann, Bo, Cy, Dee, Eli, Fay, Gus and Hana. Host: Ann.
  0.000s  * loss * - * 10%
  0.000s  * jitter * - * 15ms
  2.000s  * cut Ann,Bo,Cy,Dee - Eli,Fay,Gus,Hana
 12.000s  * heal Eli - *
 14.427s  Ann opens ballot Ann-1 for session 2.
 14.627s  Ann proposes session 2, without Fay, Gus or Hana.
 14.743s  Session 2 is ratified: Eli counts 5 of 8 votes in ballot Ann-1.
            Voted: Ann, Bo, Cy, Dee and Eli.
            Staying: Ann, Bo, Cy, Dee and Eli.
            Host: Cy, whose worst round trip is 60ms. Bo's is 66ms.
            Fay leaves: Fay has no link with Ann, Bo, Cy or Dee.
              The largest group with Fay has 4, and this one has 5.
            Gus leaves: Gus has no link with Ann, Bo, Cy or Dee.
              The largest group with Gus has 4, and this one has 5.
            Hana leaves: Hana has no link with Ann, Bo, Cy or Dee.
              The largest group with Hana has 4, and this one has 5.
 14.775s  Fay finds out from Eli, and leaves.
 14.776s  Gus finds out from Eli, and leaves.
 14.777s  Hana finds out from Eli, and leaves.
 20.000s  The run ends.
            Ann, Bo, Cy, Dee and Eli: playing in session 2, hosted by Cy.
            Fay, Gus and Hana: left.
