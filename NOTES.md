# Notes

## Open questions
- **May two districts share a rank, and be trimmed in proportion?** The spec speaks of one stated
  order, so there are no ties: a district goes to zero before the next one in its area loses anything.
- **Does an early district get back a cut that a later cut has made needless?** Trimming the fire
  district for one area also frees room in its other areas. We give that room back, since otherwise
  a district would lose revenue with no area at the cap.
- **Is there one cap for the whole county?** We take it so. Every area has the same cap, and every
  district counts toward it.
- **How is a bill rounded?** The spec only says that its lines add up. The total is the home's value
  times the combined rate, to the nearest cent, with half a cent going up. So a bill at the cap can
  be up to half a cent above the cap's exact share of the home's value.

## Rules that must always hold
1. No area's combined rate is above the cap.
2. A district has one rate, in every area that it covers and on every bill.
3. A rate is a whole number of units, rounded down, so no district raises more than it asked for.
4. Districts are trimmed in my order, and no further than the cap forces.
5. A bill's lines add up to its total, to the cent, and no line is a cent or more from its exact share.
6. What a district raises and its shortfall add up to its request.
7. Nothing that I've entered is lost or overwritten without my being told.
