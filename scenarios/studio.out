  0.000s  Session 1: Ann, Bo, Cy, Dee, Eli, Fay, Gus and Hana. Host: Ann.
  0.000s  * delay * - * 40ms
  0.000s  * delay Cy - * 25ms
  2.000s  * cut Gus - Hana
  2.000s  * cut Dee,Eli > Bo
  5.081s  Bo opens ballot Bo-1 for session 2.
  5.281s  Bo proposes session 2, without Bo or Hana.
  5.406s  Session 2 is ratified: Cy counts 5 of 8 votes in ballot Bo-1.
            Voted: Ann, Bo, Cy, Eli and Hana.
            Staying: Ann, Cy, Dee, Eli, Fay and Gus.
            Host: Cy, whose worst round trip is 50ms. Ann's is 80ms.
            Bo leaves: Bo can't hear Dee or Eli.
              The largest group with Bo has 5, and this one has 6.
            Hana leaves: Hana has no link with Gus.
              A group with Hana is just as large, but the tie goes to Gus, who joined earlier.
  5.414s  Hana finds out by counting the votes, and leaves.
  5.421s  Bo finds out by counting the votes, and leaves.
 10.000s  The run ends.
            Ann, Cy, Dee, Eli, Fay and Gus: playing in session 2, hosted by Cy.
            Bo and Hana: left.
